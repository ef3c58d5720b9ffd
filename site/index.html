<!doctype html>
<html lang="en" class="light">
<head>
  <meta charset="utf-8">
  <meta name="viewport" content="width=device-width, initial-scale=1">
  <title>The Manticore Holds Still</title>
  <meta name="description" content="A one-button game. Keep a manticore still at the dentist, and let each flinch out where its tail will break the least.">
  %SCRIPTS%
  %STYLES%
</head>
<body></body>
</html>
