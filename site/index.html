<!doctype html>
<html lang="en">
<head>
  <meta charset="utf-8">
  <meta name="viewport" content="width=device-width, initial-scale=1">
  <meta name="description" content="Ride an opinionated ox across the zodiac river, and rewrite the calendar.">
  <title>Rat on the Ox</title>
  %SCRIPTS%
  %STYLES%
</head>
<body></body>
</html>
