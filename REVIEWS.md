# Reviews

## 2027-01-09, after Put back

**No bug was found.**

### What was tried

- The built page in Chromium, by mouse, finger and keyboard, at over a dozen sizes: Put back from
  the floor and from a grip, keys held across menus and disabled buttons, the editor, two tabs, Undo
  and Redo through a link and a reload, thirteen odd links, garbled saves and full storage.
- 3,100 random plays of the jobs' room and the puzzles, on patterns, tangles and pins. No sampled
  overlap was over 8 units, and nothing panicked. These and the runs below used the rules alone.
- 1,490 things put back, from grips and after random play. Each was still in place five seconds
  later, with the controls left alone.
- 500 poses held still near the itch, none of which went on earning progress, and 2,520 runs of
  pulls in turn on the last three puzzles.

### For the owner to decide

Each was seen on the page, in a fresh browser, and on Standard unless another pattern is named.

1. **The arm passes through a thing that's put back into it, and the page doesn't say why.** Grip
   the cup from (870, 305) with gold at 65, raise the carriage to (870, 275), and put the cup back.
   Pull gold to 80 and lift: the hand goes through the cup, which stays on its stand. In the ticket's
   case 4, putting back the soap first leaves it inside the lampshade. README.md gives this rule, but
   SPEC.md has fingers that wrap "whatever they meet". It isn't rare: after random play, a third of
   the put-backs (456 of 1,346) left an overlap that was still there five seconds later.
2. **Getting ready to try again can upset the thing again.** Grip the cup as above, raise the
   carriage to (870, 225), put the cup back and press Let go. The uncurling hand tips it by 31
   degrees. Let go upset the thing in 37 of 144 such grips. An arm that's freed by Put back can also
   hit something else: move to (730, 305), (500, 190) and (270, 305), three seconds apart, pull blue
   to 30, let it settle and put back the lamp. The soap is knocked from its dish to the floor.
3. **Let go during Show me drops what you were holding.** Grip the lamp from (290, 305) with gold at
   90, and raise it to (290, 240). Start Show me for The itch, whose sliders show red at 10 and gold
   at 0, and press Let go. That ends the demonstration, but also releases your own gold, and the lamp
   falls. Stop gives the room back as it was.
4. **A ready pattern solves the hardest puzzle.** On Stiff fingers, open Full peal, pull red to 20,
   and three seconds later pull gold to 85. It's solved and ticked, with no threading by hand. That's
   outside the search that its ticket asked for. Nothing like it was found for Elbow or Slalom.
5. **The arrows stop steering after Put back,** even when it's used by mouse. Left does nothing and
   Down opens the menu again, until the focus is moved. A, S and D still work.
6. **Finishing a job can move the room under a drag.** At 1024 by 768, choose The lamp, and keep the
   mouse down while lifting it. When the job is done, the hint gets shorter and the room rises 11
   pixels, so the next small move drops the carriage by 22 units. At the ticket's four sizes, that
   job moves nothing.

Three limits that the owner has already accepted are as README.md says. `?rig=rrrr-ll-m` opens with
no notice. So does `?puzzle=1-060x070-900x100`, whose bell is out of reach. And in Ding-dong on
Question mark, red at 100 and then blue at 100 and 80 lever the carriage 44 units from its place.
