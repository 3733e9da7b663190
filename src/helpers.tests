// Short ways for tests to clean a message.

import ./cleaner { Cleaned, Limits }
import ./policy { Allowlist, Policy }
import ./tree { frame_end, frame_start }

// Every image that the service is asked about is approved as /proxy.
pub fn cleaned(message: Str, allowlist: Allowlist = Allowlist.everything()) -> Cleaned {
  cleaner.clean(message, Policy(allowlist), Limits {}, _ => :approved("/proxy"))
}

// Returns what's inside the frame.
pub fn kept(message: Str, allowlist: Allowlist = Allowlist.everything()) -> Text {
  html = cleaned(message, allowlist).html
  html.strip_prefix(frame_start)?.strip_suffix(frame_end) else panic("there's no frame")
}

pub fn removed(message: Str, allowlist: Allowlist = Allowlist.everything()) -> Text {
  cleaned(message, allowlist).removals
    .map(each => "{each.count} {each.kind.name} {each.name}: {each.reason.name}")
    .join(", ")
}
