// Tries the whole cleaner on words that are in a tiny font once what set it back has been removed.

import ./drawing { word }
import ./trying { kept }

test "a link that's only a refused image can be seen" {
  message = `<table><tr><td style="font-size:0;line-height:0"><a href="https://a.example/pay">`
    + `<img src="pay.png" alt="Pay"></a></td></tr></table>`
  expect not word(kept(message), "[Pay]").is_hidden
}

test "a column that loses its size can be seen" {
  column = each(
    "<main style=font-size:16px>Hi</main>",
    "<p style='font-size:clamp(14px, 2vw, 18px)'>Hi</p>",
    `<p style="font:14px 'Calibri (Body)'">Hi</p>`,
    "<p class=column>Hi</p>",
  )
  message = "<style>.column\{font-size:16px}</style><div style=font-size:0>{column}</div>"
  expect not word(kept(message), "Hi").is_hidden
}

test "so can one that's too deep" {
  message = "<div style=font-size:0>"
    + "<b>".repeat(200)
    + "<i style=font-size:16px>Hi</i>"
    + "</b>".repeat(200)
    + "</div>"
  expect not word(kept(message), "Hi").is_hidden
}
