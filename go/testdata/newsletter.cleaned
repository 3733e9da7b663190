removed comment "" (2): it isn't part of what a reader sees
removed element "html" (1): it isn't part of what a reader sees
removed element "head" (1): it isn't part of what a reader sees
removed element "meta" (1): it could load or send something without approval
removed element "title" (1): it isn't part of what a reader sees
removed element "link" (1): it could load or send something without approval
removed element "style" (1): it could cover or restyle the mail page
removed attribute "role" (1): it isn't on the allowlist
removed style "background" (1): it could load or send something without approval
removed attribute "class" (2): it could cover or restyle the mail page
removed image "https://track.example/open?id=7" (1): the service chose a placeholder
<div style="overflow:auto">








<div style="background-color:#f4f1ea;margin:0;">
<div style="display:none;font-size:1px;max-height:0;overflow:hidden;">Seed potatoes are in</div>
<center>
<table width="600" cellpadding="0" cellspacing="0"><tbody><tr><td colspan="2" style="background:#24452b;padding:24px;">
      <a href="https://garden.example/?from=mail&amp;issue=12" target="_blank" rel="noopener noreferrer"><img src="/proxy?url=https%3A%2F%2Fcdn.example%2Flogo.png" alt="The Allotment" width="180"/></a>
      <h1 style="color:#fff;font:bold 28px/1.2 &#39;Gill Sans&#39;, sans-serif;">January on the plot</h1>
    </td></tr><tr><td valign="top">
      <p>Frost is <b>good</b> for parsnips &amp; sprouts. This month:</p>
      <ul>
        <li>Chit potatoes</li>
        <li>Prune apples, <i>but not plums</i></li>
      </ul>
    </td><td valign="top">
      <table border="1" style="border-collapse:collapse;"><caption>Seed prices</caption><thead><tr><th>Variety</th><th>Per kilo</th></tr></thead><tbody><tr><td>Charlotte</td><td align="right">£3.20</td></tr><tr><td>Désirée</td><td align="right">€2.90</td></tr></tbody></table>
      <p><a href="https://garden.example/order" target="_blank" rel="noopener noreferrer" style="display:inline-block;background-color:#c4501b;border-radius:4px;">Order now</a></p>
    </td></tr></tbody></table>
<p><font size="1">Call <a href="tel:+15550100" target="_blank" rel="noopener noreferrer">555 0100</a> or <a href="mailto:leave@garden.example?subject=Stop" target="_blank" rel="noopener noreferrer">unsubscribe</a>.</font></p>
</center>

</div>

</div>
