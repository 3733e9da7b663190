removed attribute "class" (3): it could cover or restyle the mail page
removed element "html" (1): it isn't part of what a reader sees
removed element "head" (1): it isn't part of what a reader sees
removed element "title" (1): it isn't part of what a reader sees
removed element "style" (1): it could cover or restyle the mail page
removed element "o:p" (1): it isn't on the allowlist
removed style "text-indent" (1): it could cover or restyle the mail page
removed style "mso-list" (1): it isn't on the allowlist
removed comment "" (2): it isn't part of what a reader sees
removed element "/font" (1): it was malformed or out of place
removed element "/span" (1): it was malformed or out of place
<div style="overflow:auto"><div dir="ltr">Thursday works. Plan attached: <img src="/attachment?cid=plan%40mail" alt="Floor plan"/></div>
<div>On Monday, Ann Okafor &lt;ann@example.com&gt; wrote:
<blockquote type="cite" style="margin:0 0 0 .8ex;border-left:1px #ccc solid;padding-left:1ex;">
  
  <div lang="EN-GB">
  <p style="margin:0;"><font face="Calibri">Which <b>day <i>suits</i></b><i> you</i>?
  </font></p><p><font face="Calibri">1.
  See <a href="https://rooms.example/book?day=thu&amp;room=4" target="_blank" rel="noopener noreferrer">the booking page</a></font></p>
  <table border="1"><tbody><tr><td>Room</td><td>Seats
    <font color="red"></font></td></tr><tr><td>Heron</td><td>12
  </td></tr></tbody></table>
  <div>From: Bo Lindqvist &lt;<a href="mailto:bo@example.com" target="_blank" rel="noopener noreferrer">bo@example.com</a>&gt;
  <blockquote>
    <pre>if seats &lt; 10 then
    book &lt;https://rooms.example/small&gt;</pre>
    <ul><li>Projector
    </li><li>Coffee</li>
    </ul><p dir="rtl">شكرا جزيلا
  </p></blockquote></div></div></blockquote></div>
  Sent from my telephone
</div>
