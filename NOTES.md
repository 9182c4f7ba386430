# Notes

## Open questions about the spec
None.

## Rules that must always hold
1. A conversation that's resumed from its token goes on exactly as if it had never paused.
2. A variable that can't be read again takes no room in the token, and one that can takes only its
   declared range.
3. The gateway is never handed a token that's longer than its limit. `build` gives the exact longest
   token, or says that it gave up, and never returns a script that wasn't measured. A token at a
   break or a page keeps this rule, and every other rule of tokens.
4. A script is refused for its tokens only if a prompt is really over the limit, and the refusal
   names the variables that are held there. With a screen limit, a screen is taken to be able to
   break before any line or prompt.
5. A variable never holds a value outside its declared range.
6. No reply and no token can crash or hang the service, and a token that was damaged or came from
   another script isn't mistaken for a good one, bar one in about 16 million.
7. Upgrading the package doesn't end conversations in progress. A script that still builds has the
   same tokens with the new version as with the old.
8. No screen is longer than the screen limit, whatever the reply or the token.
9. Breaking loses nothing. A voter who asks for more sees every line and choice in order, and the
   same answers have the same results as with no screen limit. The limit of this is a label that
   shows a variable, which can't be judged when it's built. It may lose to a choice's number, to
   another label, or to turning the page.
10. In a menu that builds, sending a label that shows no variable never picks another choice by its
    number, or turns the page. If none of the menu's labels shows a variable, it picks its own
    choice, on every page and at any screen limit. Unless it's blank or only marks, so does sending
    it with other closing marks, or none.
11. Adding closing marks to a number or a word never turns an answer into a retry.
12. A number is never misread: "1.5" and "1,000" are no answer.

## Other rules
### Scripts
- Locals start afresh in each call, and can't have a global's name. Names are ASCII letters, digits
  and underscores, and no subroutine can be named main.
- A range can be anything but empty or all 2^64 Ints.
- Setting a variable to a plain number outside its range is refused when the script is built.
- A prompt that no path reaches doesn't count against the token limit, but mistakes there are
  refused, and steps there count against `max_build_work`.
- A script that has a mistake is refused for that, however hard it would be to measure.
- `TooHardToMeasure` names the subroutine that took the most work, even if the script is just large.

### Replies
- A reply or a label is trimmed of ASCII whitespace, which is spaces, tabs, line feeds, carriage
  returns and form feeds. Only those are ignored before or among closing marks.
- A number may have an ASCII sign or leading zeros, and may mix scripts of digits. ² and ① aren't
  digits.
- A label matches with its marks only if they're the same, and so is any whitespace before or among
  them. So "vote !" matches "Vote!" only without them.
- Two blank labels read the same, so a menu can have only one.
- Case is folded one character at a time, so "SS" doesn't match "ß", nor "İ" "i". A letter and a
  separate accent don't match the accented letter.
- A retry shows the question and its choices again, but not the lines that were said before it.
- Any More label is allowed. If it's a choice's number, with or without closing marks, it picks that
  choice, and 0 turns the page.

### Screens
- Said text is cut only at U+0020 and U+000A. If it fits with the More line, it's one line, whatever
  line breaks it has. Empty said text, or an empty piece of it, takes a line. An empty question or
  retry line takes none.
- Even a conversation's last line needs room for the More line.
- A break is named by the line that waits there, as it's written. For text that was cut, that's the
  piece. A mistake names the whole text.
- Breaks and pages don't count against `max_work`, which starts afresh with each reply.

### Tokens
- A variable takes its declared range, even at a prompt where it could have fewer values. So a
  token's size depends on its prompt and calls, and never on the values that it holds.
- The variables in a question or a label are held in its token, since a retry reads them. Those in
  a `pause` or a `say` aren't, once it's been shown. Every page holds those of all its menu's
  labels.
- Where a subroutine can't return, the token holds nothing of its callers, not even return points.
