<!doctype html>
<html lang="en">
<head>
  <meta charset="utf-8">
  <meta name="viewport" content="width=device-width, initial-scale=1">
  <title>Voyages of the Floor Sweeper</title>
  <meta name="description" content="Steer a robot vacuum through the perilous geography of a home, and work out what is happening to the people above it.">
  <link rel="icon" href="/icon.svg">
  %SCRIPTS%
  %STYLES%
</head>
<body></body>
</html>
