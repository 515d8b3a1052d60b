<!doctype html>
<html lang="en">
<head>
  <meta charset="utf-8">
  <meta name="viewport" content="width=device-width, initial-scale=1">
  <title>Footprints at Your Pace</title>
  <meta name="description" content="Draw across fresh snow, and your stroke becomes animal tracks that walk, trot and gallop with your hand.">
  <meta name="theme-color" content="#16233f">
  <link rel="icon" href="/icon.svg">
  %SCRIPTS%
  %STYLES%
</head>
<body></body>
</html>
