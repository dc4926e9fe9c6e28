# Reviews

## 2027-01-09, after Put back

**No bug was found.**

### What was tried

- The built page in Chromium, by mouse, finger and keyboard, at over a dozen sizes: Put back from
  the floor and from a grip, keys held across menus and disabled buttons, the editor, two tabs, Undo
  and Redo through a link and a reload, thirteen odd links, garbled saves and full storage.
- 3,100 random plays of the jobs' room and the puzzles, on patterns, tangles and pins. No sampled
  overlap was over 8 units, and nothing panicked. These and the runs below used the rules alone.
- 1,490 things put back, from grips and after random play. Each was still in place five seconds
  later, with the controls left alone.
- 500 poses held still near the itch, none of which went on earning progress, and 2,520 runs of
  pulls in turn on the last three puzzles.

### For the owner to decide

Each was seen on the page, in a fresh browser, and on Standard unless another pattern is named.

1. **The arm passes through a thing that's put back into it, and the page doesn't say why.** Grip
   the cup from (870, 305) with gold at 65, raise the carriage to (870, 275), and put the cup back.
   Pull gold to 80 and lift: the hand goes through the cup, which stays on its stand. In the ticket's
   case 4, putting back the soap first leaves it inside the lampshade. README.md gives this rule, but
   SPEC.md has fingers that wrap "whatever they meet". It isn't rare: after random play, a third of
   the put-backs (456 of 1,346) left an overlap that was still there five seconds later.
2. **Getting ready to try again can upset the thing again.** Grip the cup as above, raise the
   carriage to (870, 225), put the cup back and press Let go. The uncurling hand tips it by 31
   degrees. Let go upset the thing in 37 of 144 such grips. An arm that's freed by Put back can also
   hit something else: move to (730, 305), (500, 190) and (270, 305), three seconds apart, pull blue
   to 30, let it settle and put back the lamp. The soap is knocked from its dish to the floor.
3. **Let go during Show me drops what you were holding.** Grip the lamp from (290, 305) with gold at
   90, and raise it to (290, 240). Start Show me for The itch, whose sliders show red at 10 and gold
   at 0, and press Let go. That ends the demonstration, but also releases your own gold, and the lamp
   falls. Stop gives the room back as it was.
4. **A ready pattern solves the hardest puzzle.** On Stiff fingers, open Full peal, pull red to 20,
   and three seconds later pull gold to 85. It's solved and ticked, with no threading by hand. That's
   outside the search that its ticket asked for. Nothing like it was found for Elbow or Slalom.
5. **The arrows stop steering after Put back,** even when it's used by mouse. Left does nothing and
   Down opens the menu again, until the focus is moved. A, S and D still work.
6. **Finishing a job can move the room under a drag.** At 1024 by 768, choose The lamp, and keep the
   mouse down while lifting it. When the job is done, the hint gets shorter and the room rises 11
   pixels, so the next small move drops the carriage by 22 units. At the ticket's four sizes, that
   job moves nothing.

Three limits that the owner has already accepted are as README.md says. `?rig=rrrr-ll-m` opens with
no notice. So does `?puzzle=1-060x070-900x100`, whose bell is out of reach. And in Ding-dong on
Question mark, red at 100 and then blue at 100 and 80 lever the carriage 44 units from its place.

## 2027-01-09, a second look

**No bug was found.** This review looked where the one above didn't.

### What was tried

- The built page in Chromium: all eleven demonstrations, blocked storage, Back to a cached page, a
  tab frozen through another's edit, a hundred Undos and Redos across reloads, a damaged link's
  notice among other messages, two mouse buttons at once, A, S and D from nine controls, high
  contrast, and the editor on phones down to 320 wide.
- Three minutes of writhing among five bells, with Forces on. It kept 60 frames a second, with about
  5 MB of heap, and ran at 27 frames on a processor six times slower.
- With the rules alone, 12,000 random plays, with cords flipped and joints pinned under tension, and
  bells close around the arm. Each was then held, and let go. No contact was 12 units deep at any
  step, and none stayed over 3. Nothing left the room, kept shaking or stayed knotted. Nine ended
  with a thing on a slack arm, and on the page each such arm was propped against something.
- Also with the rules alone, an hour's idling and each job's last pose held for five minutes, in
  which nothing crept by 2 units. And every pull of one cord, on each pattern, in the last three
  puzzles.

### For the owner to decide

Each was seen on the page, in a fresh browser, and on Standard unless another pattern is named.

1. **Elbow's hint says "No pattern will do", but two do.** On Question mark, pull red to 29, at once
   or a notch at a time, and it's solved and ticked. Red at 28 or 30 doesn't solve it. On Stiff
   fingers, turn on *Writhe while I thread* and touch nothing, and it's ticked after 113 seconds.
   Both are outside the search that its ticket asked for. They add to point 4 above.
2. **A slip of the finger changes your own puzzle, and there's no Undo for it.** At 390 by 800, solve
   your own puzzle with red at 30, press Edit, and tap the bell with a finger that slides one pixel.
   The bell moves to (423, 250), and the puzzle has to be solved again before it gives a link. At 320
   by 568, Remove bell appears under the left of Edit. With two bells, a second tap there half a
   second later removes one.
3. **A drag whose release is lost goes on under a bare mouse.** Press the left guide of red's joint
   1, and with no release, move down the middle guides with no button held. All that it passes are
   rethreaded, and the board shows a threading that isn't saved. The lost release was staged through
   Chromium's debugging protocol. The menu that Ctrl-click opens on a Mac may do the same, but that
   couldn't be tried here.
4. **A slider at 0 can leave its cord pulled.** Pull gold to 100, and tap A once. Red's slider stays
   at 0, but reads "3% taut, slipping", and neither Home nor Left on it slackens the cord.
5. **A spring's tooltip covers the next spring, and takes its click.** Rest the mouse on spring 5,
   move down to spring 6 and click. In three tries of four, it took a second click to change it.
6. **The tea counts with the cup on its side.** Move to (900, 70), grip the cup from (870, 305) with
   gold at 75, and raise it to (870, 200). Move to (730, 300) and pull blue to 10. The job is ticked,
   and he says "Lovely", with the cup tipped 84 degrees away from him.
7. **Next job also tidies up, and neither the page nor README.md says so.** Finish The lamp and press
   it. The lamp is back on its stand and gold is let go, where choosing a job's tab keeps the room.
