# Reviews
The owner has settled every question of the two reviews below. `build` now refuses labels that could
be misread, and counts nested loops. The rest stay as the program has them.

## 2027-01-07, of af9d201 (closing marks)
**No bug found.**

### What was tried
All of it ran from a separate program that added the package, starting with README.md's example.

- 60,000 random scripts (about 400,000 screens) against a new model that never pauses, written from
  the tickets and NOTES.md. They had empty texts, loops and conditions, stray `<`s, ranges at the ends
  of Int, screen limits from 0 up, and odd labels, More labels and closing marks. Every screen agreed,
  and so did which scripts fault or are refused. No token was longer than `script.deepest`.
- 57,000 of those on the version before closing marks. The same ones build, with the same first
  screen and token.
- 7,680 ways to damage a token, and scripts that differ by one in a large number, in the order of a
  menu, or in a screen option. No bad token was taken.
- Menus, `when`s and conditions of 100,000 parts, surveys of 1,000 variables, and deep nesting. Each
  took under 0.5 s to build, and a reply of a megabyte took at most 30 ms. `build` runs out of stack
  sooner than README.md said: at 70,000 nested menus in loops. No real script is near that.

### For the owner to decide
Each of these follows a ticket, or is in README.md or NOTES.md, but could hurt a voter. Worst first.

1. **A right answer can be marked wrong again, if the labels have marks.** `build` refuses the menu
   "0", "1", "2", but takes "0.", "1.", "2.". There the reply "1." picks "1.", while "1", "1)" and "1!"
   pick "0.", with no warning. So a phone's full stop changes the answer. With "0?", "1?", "2?", both
   "1" and "1." pick "0?". Should `build` refuse these menus? That's the open question in NOTES.md.
2. **A screen limit can change what a reply does,** despite rule 11. Add the choice "More..." to the
   seven counties. With no screen limit, "more" and "More." pick it, and at a limit of 70 they turn the
   page. The other way round, with the More label "Next..." and a choice "Next", the reply "next" picks
   the choice, and "Next." turns the page. Should `build` refuse these too?
3. **An added full stop can pick another label.** With "Vote?" and "Vote", the reply "vote" picks the
   second, and "Vote." the first. Should labels that differ only in their marks be refused?
4. **Some plain answers still cost a retry.** These do: "نعم؟", "نعم،" and "是！", with those languages'
   own marks; "Evet…"; "Evet !" with a no-break space; "١" after a right-to-left mark (U+200F); "Sí"
   with a separate accent; and "HAYIR" for "Hayır". Should any be taken?
5. **A trailing space can cost a message that's empty.** At a screen limit of 30, saying a word of 22
   letters and a space shows the word and "0. More", and the next screen has no text. Should an empty
   last piece be dropped?
6. **A script can be refused for a break that never happens.** Ask "Card?" for 0 to 99,999,999, and
   then say `<card> is valid`. At a screen limit of 160 and a token limit of 8, it's refused for
   holding card at that line, though the line always starts a screen. Is that worth measuring exactly?

## 2027-01-07, of 0221b88 (a second look at the same code)
**No bug found.**

### What was tried
All of it ran from separate programs that added the package.

- 5,000 random scripts, with up to 25 replies each, on four earlier versions, back to the first
  (5986367). Every screen, token and failure was the same as today's. So were those of 5,000 with a
  screen limit, on 715a837. Some had 70 globals, or empty lists of conditions.
- 19,972 scripts that differ from another in one text, operator, comparison, operand or exit. None
  took the other's token.
- Every Unicode character but two control codes as a number, and all 3,037 that have case as labels.
  They agreed with Node's tables for Unicode 17. Numbers past 2^63, 2^64 and 2^128, "1_0", "0x1",
  "1e3", "1 000" and "1٫5" all got a retry.
- 2,000 conversations of 500 replies, sharing one script across cores. They went as they did alone.
- 46,530 polling stations in four levels of menus, 200,000 `when`s that are each in the last one's
  `otherwise`, and a sum of 100,000 terms. Each took under 0.3 s. A chain of 46,000 also built in a
  task, and under `cores.map`.
- An empty loop, 2^69 calls with no prompt, and the smallest token limits and `max_work`. Each ended
  at once, with the right screen or failure.

### For the owner to decide
These are beside the six above. Each follows a ticket, or is in README.md or NOTES.md. Worst first.

1. **A voter can get another ward's answer, if two have the same name.** Take "Ward 1" to "Ward 30",
   and label both the 2nd and the 25th "Township". At a screen limit of 160, the third page shows
   "25. Township". There the reply "Township" picks choice 2, which isn't on the screen, with no
   warning. Should the page's own choice win, or should `build` refuse labels that read the same?
2. **A last message that fits can still be sent as two.** At a screen limit of 160, main only says
   "vote " 30 times and then "today", which is 155 characters. The screen ends with "0. More", and the
   voter pays for a reply to get the word "today". At 70, a Chinese text of 63 characters is refused,
   since it has no space to cut at. Should a last line need room for the More line? And should text
   be cut after "。" too?
3. **A screen can have no text, even with no screen limit.** If main ends with a menu whose "No" has
   no steps, the reply "no" gives an empty text and no token. The voter gets a blank message, or none.
   Should `build` refuse that, or README.md warn of it?
4. **`TooHardToMeasure` can name a subroutine that isn't worth rewriting.** Main is a menu that calls
   one of 1,450 subroutines. Each has 30 locals, and asks for and says each in turn. `build` gives up,
   and names the first. Define one before them that only says "Hi" 100 times, and it names that one,
   though nothing calls it. With `max_build_work` at 400 million, the script builds in 0.23 s and
   414 MB, with a token of 7 characters. Should the failure say when a script is just too large?
5. **Giving up can take over a minute, on a huge form that has "Back".** Question i is a `repeat` of a
   menu and then the next question, or `finish()` after the last. The menu shows the global `<ai>`.
   Its "Yes" and "No" set that, and its "Back" is `exit_loop()`. `build` took 0.1 s at 1,000
   questions, and gave up after 13 to 22 s at 6,000, and 92 s at 10,000. Lowering `max_build_work` to
   10 million didn't help at 6,000. The ticket asked for a few seconds, "however many questions the
   form has". It isn't listed as a bug, since README.md says that nested loops aren't counted, and no
   real form is near that size. Should they be counted?
6. **A label that shows a variable can turn the page,** which is another exception to rule 11. Add
   the choice `<n>` to the seven counties, with n at 0. The reply "0" picks it with no screen limit,
   and turns the page at 70. Should rule 11 say so?
