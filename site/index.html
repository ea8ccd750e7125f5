<!doctype html>
<html lang="en">
<head>
  <meta charset="utf-8">
  <meta name="viewport" content="width=device-width, initial-scale=1">
  <title>Who Spilled the Coffee</title>
  <meta name="description" content="A scrolling investigation of one domino game, one wobbly table and one cup of coffee.">
  %SCRIPTS%
  %STYLES%
</head>
<body></body>
</html>
