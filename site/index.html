<!doctype html>
<html lang="en">
<head>
  <meta charset="utf-8">
  <meta name="viewport" content="width=device-width, initial-scale=1">
  <title>A Night on the Wall</title>
  <meta name="description" content="A cartoon rigging puzzle. Hang a camp from doubtful anchors, and see whether it lasts until dawn.">
  <link rel="icon" href="/icon.svg">
  %SCRIPTS%
  %STYLES%
</head>
<body></body>
</html>
