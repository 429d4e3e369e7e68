<!doctype html>
<html lang="en">
<head>
  <meta charset="utf-8">
  <meta name="viewport" content="width=device-width, initial-scale=1">
  <title>Salmon Feed Pulse Planner</title>
  <meta name="description" content="Replay measured currents through a salmon pen, and see which pulses of feed drift out.">
  %SCRIPTS%
  %STYLES%
</head>
<body></body>
</html>
