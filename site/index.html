<!doctype html>
<html lang="en">
<head>
  <meta charset="utf-8">
  <meta name="viewport" content="width=device-width, initial-scale=1">
  <meta name="description" content="Dictate words to ants, work out their script, and sit their exam.">
  <link rel="icon" href="/ant.svg">
  <title>The Ants Take Dictation</title>
  %SCRIPTS%
  %STYLES%
</head>
<body></body>
</html>
