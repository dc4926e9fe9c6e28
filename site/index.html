<!doctype html>
<html lang="en">
<head>
  <meta charset="utf-8">
  <meta name="viewport" content="width=device-width, initial-scale=1">
  <title>The Overeager Back Scratcher</title>
  <meta name="description" content="Pull three cords to curl a floppy mechanical arm around teacups, lamps and a remarkably patient man.">
  <link rel="icon" href="/icon.svg">
  %SCRIPTS%
  %STYLES%
</head>
<body></body>
</html>
