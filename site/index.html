<!doctype html>
<html lang="en">
<head>
  <meta charset="utf-8">
  <meta name="viewport" content="width=device-width, initial-scale=1">
  <title>The Minotaur’s Guest Book</title>
  <meta name="description" content="A daily puzzle: deduce a maze’s walls from the step counts of a visitor who kept her left hand on the wall.">
  <link rel="icon" href="/minotaur.svg">
  %SCRIPTS%
  %STYLES%
</head>
<body></body>
</html>
