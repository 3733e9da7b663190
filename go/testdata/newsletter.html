<!DOCTYPE html>
<html xmlns:o="urn:schemas-microsoft-com:office:office">
<head>
<meta charset="utf-8">
<title>The Allotment Letter</title>
<link rel="stylesheet" href="https://fonts.example/garden.css">
<style>@media (max-width: 600px) { .column { width: 100% !important } }</style>
<!--[if mso]><xml><o:PixelsPerInch>96</o:PixelsPerInch></xml><![endif]-->
</head>
<body bgcolor="#f4f1ea" style="margin:0">
<div style="display:none;font-size:1px;max-height:0;overflow:hidden">Seed potatoes are in</div>
<center>
<table width="600" cellpadding="0" cellspacing="0" role="presentation">
  <tr>
    <td colspan="2" style="background:#24452b url(https://cdn.example/leaves.jpg);padding:24px">
      <a href="https://garden.example/?from=mail&amp;issue=12"><img src="https://cdn.example/logo.png" alt="The Allotment" width="180"></a>
      <h1 style="color:#fff;font:bold 28px/1.2 'Gill Sans', sans-serif">January on the plot</h1>
    </td>
  </tr>
  <tr>
    <td class="column" valign="top">
      <p>Frost is <b>good</b> for parsnips &amp; sprouts. This month:</p>
      <ul>
        <li>Chit potatoes</li>
        <li>Prune apples, <i>but not plums</i></li>
      </ul>
    </td>
    <td class="column" valign="top">
      <table border="1" style="border-collapse:collapse">
        <caption>Seed prices</caption>
        <thead><tr><th>Variety</th><th>Per kilo</th></tr></thead>
        <tbody>
          <tr><td>Charlotte</td><td align="right">&pound;3.20</td></tr>
          <tr><td>Désirée</td><td align="right">&euro;2.90</td></tr>
        </tbody>
      </table>
      <p><a href="https://garden.example/order" style="display:inline-block;background-color:#c4501b;border-radius:4px">Order now</a></p>
    </td>
  </tr>
</table>
<p><font size="1">Call <a href="tel:+15550100">555 0100</a> or <a href="mailto:leave@garden.example?subject=Stop">unsubscribe</a>.</font></p>
</center>
<img src="https://track.example/open?id=7" width="1" height="1">
</body>
</html>
