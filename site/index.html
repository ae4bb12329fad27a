<!doctype html>
<html lang="en">
<head>
  <meta charset="utf-8">
  <meta name="viewport" content="width=device-width, initial-scale=1">
  <title>A Chord of Snappers</title>
  <meta name="description" content="A school of fish sings one note until your looping divers split it.">
  <meta name="theme-color" content="#04141f">
  <link rel="icon" href="/snapper.svg">
  %SCRIPTS%
  %STYLES%
</head>
<body></body>
</html>
