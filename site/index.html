<!doctype html>
<html lang="en">
<head>
  <meta charset="utf-8">
  <meta name="viewport" content="width=device-width, initial-scale=1">
  <title>Chords That Fit Twice</title>
  <meta name="description" content="Play chords shaped like pot shards, and find the ones that lead from one key to another.">
  %SCRIPTS%
  %STYLES%
</head>
<body></body>
</html>
