<!doctype html>
<html lang="en">
<head>
  <meta charset="utf-8">
  <meta name="viewport" content="width=device-width, initial-scale=1">
  <title>A Wall Without Gaps</title>
  <meta name="description" content="A puzzle: dock pictures that never change shape until they fill the frame exactly.">
  <link rel="icon" href="pictures/fox.svg">
  %SCRIPTS%
  %STYLES%
</head>
<body></body>
</html>
