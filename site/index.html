<!doctype html>
<html lang="en">
<head>
  <meta charset="utf-8">
  <meta name="viewport" content="width=device-width, initial-scale=1">
  <title>Three Floors Down</title>
  <meta name="description" content="Grow a three-floor dungeon for tonight's game, and print it with a players' copy.">
  %SCRIPTS%
  %STYLES%
</head>
<body></body>
</html>
