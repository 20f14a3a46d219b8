<!doctype html>
<html lang="en">
<head>
  <meta charset="utf-8">
  <meta name="viewport" content="width=device-width, initial-scale=1">
  <meta name="description" content="Swing across a rose window on a rope, and put its stained glass back a pane at a time.">
  <meta name="theme-color" content="#110d19">
  <link rel="icon" href="/icon.svg">
  <title>Swinging the Panes Home</title>
  %SCRIPTS%
  %STYLES%
</head>
<body></body>
</html>
