<!doctype html>
<html lang="en">
<head>
  <meta charset="utf-8">
  <meta name="viewport" content="width=device-width, initial-scale=1">
  <meta name="description" content="Fork a muddy river at the right moments, and build its delta out to the islands.">
  <meta name="theme-color" content="#08151f">
  <link rel="icon" href="/icon.svg">
  <title>A Hundred Mouths</title>
  %SCRIPTS%
  %STYLES%
</head>
<body></body>
</html>
