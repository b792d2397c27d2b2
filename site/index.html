<!doctype html>
<html lang="en">
<head>
  <meta charset="utf-8">
  <meta name="viewport" content="width=device-width, initial-scale=1">
  <title>Find the Payslip Fault</title>
  <meta name="description" content="A payroll drill that chooses each case from your mistakes.">
  %SCRIPTS%
  %STYLES%
</head>
<body></body>
</html>
