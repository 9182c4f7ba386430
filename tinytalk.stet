// A menu script machine that packs a paused conversation into a short token.

pub module
