<!doctype html>
<html lang="en">
<head>
  <meta charset="utf-8">
  <meta name="viewport" content="width=device-width, initial-scale=1">
  <title>Who Swallowed Whom</title>
  <meta name="description" content="Name two missing fish and learn the smallest belly that holds them both, until you can unpack an absurdly nested deep-sea dinner.">
  <meta name="theme-color" content="#040a14">
  <link rel="icon" href="/icon.svg">
  %SCRIPTS%
  %STYLES%
</head>
<body></body>
</html>
