<!doctype html>
<html lang="en">
<head>
  <meta charset="utf-8">
  <meta name="viewport" content="width=device-width, initial-scale=1">
  <meta name="description" content="Divide each fee among kiosk agents, their supervisors and regional partners, and preview who gains or loses from a transfer.">
  <link rel="icon" href="/icon.svg">
  <title>Up the Line: agent commissions</title>
  %SCRIPTS%
  %STYLES%
</head>
<body></body>
</html>
