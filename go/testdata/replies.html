<div dir="ltr">Thursday works. Plan attached: <img src="cid:plan@mail" alt="Floor plan"></div>
<div class="quote">On Monday, Ann Okafor <ann@example.com> wrote:
<blockquote type="cite" style="margin:0 0 0 .8ex;border-left:1px #ccc solid;padding-left:1ex">
  <html><head><title>RE: Rooms</title><style><!-- p.MsoNormal { margin: 0 } --></style></head>
  <body lang="EN-GB">
  <p class=MsoNormal><font face="Calibri">Which <b>day <i>suits</b> you</i>?<o:p></o:p>
  <p class=MsoListParagraph style='text-indent:-18pt;mso-list:l0'><![if !supportLists]>1.<![endif]>
  See <a href="https://rooms.example/book?day=thu&room=4">the booking page</font></p></a>
  <table border=1>
    <tr><td>Room<td>Seats
    <font color=red><tr><td>Heron<td>12</font>
  </table>
  <div>From: Bo Lindqvist &lt;<a href="mailto:bo@example.com">bo@example.com</a>&gt;
  <blockquote>
    <pre>if seats < 10 then
    book <https://rooms.example/small></pre>
    <li>Projector
    <li>Coffee</li>
    <p dir=rtl>شكرا جزيلا
  </blockquote></span></div></div>
  Sent from my telephone
