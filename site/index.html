<!doctype html>
<html lang="en">
<head>
  <meta charset="utf-8">
  <meta name="viewport" content="width=device-width, initial-scale=1">
  <title>Zoom Along the Coast</title>
  <meta name="description" content="Draw a coastline and zoom through it to hear the same shape become a melody, a rhythm and a tone.">
  <meta name="theme-color" content="#0a1622">
  <link rel="icon" href="icon.svg">
  %SCRIPTS%
  %STYLES%
</head>
<body></body>
</html>
