<!doctype html>
<html lang="en">
<head>
  <meta charset="utf-8">
  <meta name="viewport" content="width=device-width, initial-scale=1">
  <title>Sunlight for the Desk</title>
  <meta name="description" content="Tilt and spin mirror shards on a windowsill until their patches of sunlight make a picture on the wall.">
  <meta name="theme-color" content="#11121d">
  <link rel="icon" href="/icon.svg">
  %SCRIPTS%
  %STYLES%
</head>
<body></body>
</html>
