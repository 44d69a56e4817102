<!doctype html>
<html lang="en">
<head>
  <meta charset="utf-8">
  <meta name="viewport" content="width=device-width, initial-scale=1">
  <title>Forage for the Hungry Weeks</title>
  <meta name="description" content="Find the weeks when a sheep farm runs short of grass, and what to sow to fill them.">
  %SCRIPTS%
  %STYLES%
</head>
<body></body>
</html>
