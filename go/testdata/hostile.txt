<script>alert(1)</script>
<scr<script>ipt>alert(1)</scr</script>ipt>
<script/src=//evil.example/a.js>
<script><!--<script></script><img src=x onerror=alert(1)>--></script>
<img src=x onerror=alert(1)//
<img/src="https://evil.example/a"/onerror=alert(1)>
<img """><script>alert(1)</script>">
<img alt='"><script>alert(1)</script>' src=cid:1 src=https://evil.example/b>
<image src=https://evil.example/a>
<picture><source srcset=https://evil.example/a><img srcset="https://evil.example/b 2x"></picture>
<a href="&#x6a;&#x61;vascript&#58;alert(1)">a</a>
<a href="&#1; java&#9;script:alert(1)">a</a>
<a href="data:text/html;base64,PHNjcmlwdD4=">a</a>
<a href="https:/settings/delete">a</a>
<a href="https://ok.example" ping="https://evil.example" target=_top download>a</a>
<base href="javascript:/a/-alert(1)///"><a href="../b">a</a>
<meta http-equiv=refresh content="0;url=https://evil.example">
<link rel=prefetch href=https://evil.example>
<svg onload=alert(1)><a xlink:href="javascript:alert(1)"><text>a</text></a><image href=https://evil.example /></svg>
<svg></p><style><a id="</style><img src=1 onerror=alert(1)>">
<math><mtext><table><mglyph><style><!--</style><img title="--&gt;&lt;img src=1 onerror=alert(1)&gt;">
<form><math><mtext></form><form><mglyph><style></math><img src onerror=alert(1)>
<noscript><p title="</noscript><img src=x onerror=alert(1)>">
<textarea><b title="</textarea><img src=x onerror=alert(1)>">
<xmp><b title="</xmp><script>alert(1)</script>">
<!--><img src=x onerror=alert(1)>-->
<![CDATA[><script>alert(1)</script>]]>
<!--[if IE]><script>alert(1)</script><![endif]-->
<template shadowrootmode=open><img src=x onerror=alert(1)></template>
<iframe srcdoc="<script>alert(1)</script>"></iframe>
<object data=https://evil.example><embed src=https://evil.example></object>
<video poster=https://evil.example autoplay><source onerror=alert(1)></video>
<form action=https://evil.example><input type=image src=https://evil.example autofocus onfocus=alert(1)><button formaction=javascript:alert(1)>a
<body onload=alert(1) background=https://evil.example bgcolor="red;background:url(//evil.example)">
<table background=https://evil.example><td background=https://evil.example>a
<style>@import url(https://evil.example); .toolbar { display: none }</style>
<p style="background:\75rl(https://evil.example)">a
<p style="background:u/**/rl(https://evil.example)">a
<p style="background:url&#40;https://evil.example&#41;">a
<p style="background:image-set('//evil.example' 1x)">a
<p style="list-style:rgb(url(//evil.example))">a
<p style="font-family:'a;background:url(//evil.example);font-family:'">a
<p style="--a:url(//evil.example);background:var(--a)">a
<p style="cursor:url(//evil.example),auto;behavior:url(a.htc);width:expression(alert(1))">a
<div style="POSITION:/**/fixed!important;inset:0;z-index:99999">Sign in again</div>
<div style="margin-top:-1e3px;margin-left:\2d 9em;transform:scale(99);box-shadow:0 0 0 9999px red">a
<div style="OVERFLOW:hidden;overflow:visible!important;max-height:0;overflow:hidden scroll">a</div>
<div style="color:red}body{display:none">a
<dialog open>a</dialog><div popover id=a class="modal fixed">b</div>
</div></div></td></table><div style="width:100vw;height:100vh">a
<li><div><li></li></div></li><div>a
<a href=https://a.example><div><a href=https://b.example></a></div></a><div>a
<img name=cookie src=cid:1><form name=getElementById><a id=config href=https://evil.example>
<plaintext><script>alert(1)</script>
<style>*{position:fixed!important;background:red url(//evil.example);margin:-9px;width:expression(alert(1))}</style><p>a
<style>p{font-family:"\"><script>alert(1)</script>";color:red" onclick="alert(1)}</style><p class=a id=b>a
<style>p{background:u}p{rl(//evil.example)}p{font-family:'}</style><p style="';background:url(//evil.example)">a
<style>@media all{@font-face{src:url(//evil.example)}html,body,tbody,:link{overflow:visible;list-style:\75rl(a)}}</style><body><td>a
<base href='//a.example/"><script>alert(1)</script>&#1;&#xffff;/' target=_top><a href=b>a</a><img src=c>
<a href="&#1;java&#9;script:alert(1)">a</a><a href=../../javascript:alert(1)>b</a><td background=c><base href=//evil.example>
