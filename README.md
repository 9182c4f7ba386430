# tinytalk
A menu script machine that packs a paused conversation into a short token, so that a text message
service needs no stored sessions. SPEC.md describes it.
