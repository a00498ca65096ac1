# Reviews

## 2027-01-07, at 6d4f956

I read the code, and drove all three calls from a caller that isn't committed. The examples use the demo's format, and ⏎ is a line break.

**Tried:** swaps with known answers, in real prose and in random nests of tags, alone and beside other edits; added, deleted and moved lines; edits outside links; placeholders; several scripts; 100,000 odd texts; and 1 MB pages that were swapped, recased, rewritten, shuffled and emptied. Nothing panicked, and every result that I read again showed the view that it should. All 60,000 lone swaps in nested tags came out right, and 10,000 swaps in 1 MB of prose took 0.1 s.

### Bugs, worst first

1. **A swap in a line that shifts puts its link on an unrelated word of another paragraph.**
   - Original: `<p>Please read the <a href="r.pdf">report</a> annual before you vote on Friday.</p><p>The hall opens at nine and closes at five.</p>`
   - Edited: `Welcome to this year’s meeting of all members.⏎Please read the annual report before you vote on Friday.⏎`
   - Right: the link stays on `report` (the ticket's must-hold 1), or the edit is refused, as it is when the shifted line is unchanged. The ticket only lets a swap be missed where words repeat, and none does.
   - Got, by all three calls, with no warning: `<p>Welcome to this year’s meeting <a href="r.pdf">of</a> all members.</p><p>Please read the annual report before you vote on Friday.</p>`
   - README.md admits this for a "short line", but this one has ten words. A typo fix in place of the swap can do the same.

2. **A swap loses its link when the next line is deleted and ends with a similar word.**
   - Original: `<p>Read the <a href="r.pdf">report</a> annual.<br>We print few reports.</p>`
   - Edited: `Read the annual report.⏎`
   - Right: `<p>Read the annual <a href="r.pdf">report</a>.</p>`, which it gives with `copies` for `reports`. No word repeats and no line shifts, so neither of README.md's limits applies.
   - Got, by all three calls, with no warning: `<p>Read the <a href="r.pdf"></a>annual report.</p>`. That's the empty link that the ticket is about.

3. **A new sentence or line goes inside a link that starts with the same word.**
   - Original: `<p><a href="r.pdf">The report</a> is out.</p>`
   - Edited: `The vote is on Friday.⏎The report is out.⏎`
   - Right: `<p>The vote is on Friday.<br><a href="r.pdf">The report</a> is out.</p>`. README.md says that new text goes outside inline tags, and here that gives the same view.
   - Got, by all three calls: `<p><a href="r.pdf">The vote is on Friday.<br>The report</a> is out.</p>`
   - So does `Read <a>the report</a> today.` edited to `Read the minutes and the report today.` With `our minutes` the link is left alone.

4. **`apply_partly` takes six minutes on a 1 MB page whose view comes back with Windows line ends.**
   - Original: 10,000 copies of `<p>Read the annual report today, and then tell all of those who come by here what you made of it.</p>`
   - Edited: its view, with `\r\n` for each `\n`.
   - Right: the same answer in seconds. `apply` refuses this edit in 0.3 s.
   - Got: 10,000 fixes left out, after 369 s. A tenth of the page takes 2.7 s. Two spaces after each comma took 16 s on 370 KB of prose. README.md gives a cost for each fix that fails, but one habit of an editor is enough to make thousands fail.

5. **A swap gets a good edit in another paragraph refused.**
   - Original: `<td>out of stock</td><td>out of stock</td><p>Read the report annual today.</p><td>out of stock</td><td>on order</td>`
   - Edited: `out of stock⏎out of stock⏎Read the annual report today.⏎on order⏎out of stock⏎`
   - Right: the swap is made and the last two cells are rewritten, as they are without the swap. NOTES.md says that a line which occurs three times doesn't count as moved.
   - Got: `apply` refuses it as `:locked`, and `apply_partly` leaves out the changes to both cells.

6. **A swap is missed when the letter that changes case is a Turkish i.**
   - Original: `<p>Bu <a href="r.pdf">ırmak</a> uzun.</p>`
   - Edited: `Irmak bu uzun.⏎`
   - Right: `<p><a href="r.pdf">Irmak</a> bu uzun.</p>`, since `I` is the capital of `ı`, and the ticket lets case change.
   - Got, by all three calls: `<p>Irmak <a href="r.pdf">bu</a> uzun.</p>`. Likewise `<em>İyi</em> çok adam.` edited to `Çok iyi adam.` gives `<em>Çok</em> iyi adam.`

### Known gaps that could hurt, for the owner to decide

README.md or NOTES.md allows each of these, and I saw each.

**`apply_partly` can lose or garble text.** It lists a fix as left out, but not the harm.
- A half-made move can reverse the meaning. `Do not press the red button.` edited to `Do press the red button  not.`, with two spaces, gives `Do press the red button.`
- A `\r` after two words that trade places makes them no swap, so one can be lost. `<p>See the report annual</p>` edited to `See the annual report\r⏎` gives `<p>See the annual</p>`.
- README.md's two examples of a deleted paragraph are as it says. One loses the dogs' paragraph, and the other gives `Go to the.⏎the.⏎`.

**A link can be emptied, or end up on other text, with no warning.**
- A hyphenated word or a number such as `2,026` counts as two words, so passing it is no swap. `the <a>report</a> year-end today` edited to `the year-end report today` gives `the <a></a>year-end report today`.
- A fix to the word beside a swap makes it no swap. `Teh <a>report</a> annual.` edited to `The annual report.` gives `The<a></a> annual report.`
- Nor are two swaps side by side. `See <a id=1>report</a> annual, <a id=2>chart</a> big here.` edited to `See annual report, big chart here.` empties the first link and puts the second on `report,`.
- Repeated words hide a swap in ordinary prose too. `when <a>a</a> name is used within a block…` lost its link when the two words were swapped and the sentence was also cut short.
- `<a>Ann</a>'s <b>old</b>` edited to `old Ann's` gives `<a></a><b>old</b> Ann's`.
- List items that trade places leave their links behind, so each points to the other's target. That happens to `Home⏎Shop⏎`, and to the first and last of `Apples from Kent⏎Pears from Devon⏎Plums from Wales⏎`.
- A paragraph that moves and also has a typo fixed is taken as rewritten. `<h1>Opening hours</h1><p>Read teh <a>report</a> today.</p>` edited to `Read the report today.⏎Opening hours⏎` gives `<h1>Read the report today.</h1><p>Opening hours<a></a></p>`.
- The demo's format takes `<wbr>` for an opening tag, so `<a>re<wbr>port</a> annual` swaps to `<a>annual re<wbr>port</a>`.

**A swap of two words with different tags of their own is refused,** which is NOTES.md's first open question. Nothing is lost.

## 2027-01-07, a second review, at 53cea2a

The first review was mostly about swaps, so this one looked at edits that have none. The code hasn't changed, and its six bugs are still open. I read the code, and drove all three calls from a caller that isn't committed.

**Tried:** over 400,000 edits to real prose with known answers: typos, case, replaced words and punctuation, in and beside links and footnote marks; untouched spacing and escapes; deleting one of several similar links; table cells; pages of 3,000 paragraphs; fixes that touch or repeat; a format with placeholders, hidden block edges and escapes that depend on their place; and 32 kinds of 1 MB input. Nothing panicked. Every phrase with one or two typos, or only a change of case, kept its links. Each 1 MB input took under half a second, except for thousands of fixes in one unbroken row of flag emoji (5 s for 200 KB, over a minute for 1 MB), which no real page has.

### Bugs, worst first

None of these is refused or listed as left out. "All three calls" means that `apply_fixes` got the whole view as one fix.

1. **Deleting or adding the word before a footnote mark takes the mark out of its tags, which can change a price.**
   - Original: `<p>Tickets cost $50 each<sup><a href="#n1">1</a></sup> at the door.</p>`
   - Edited: its view with ` each` deleted, which is `Tickets cost $501 at the door.⏎`
   - Right: `<p>Tickets cost $50<sup><a href="#n1">1</a></sup> at the door.</p>`, which a fix that deletes bytes 16 to 21 gives. The `1` wasn't touched, and SPEC.md says that such bytes stay. Nothing repeats or is rewritten, so README.md's limit doesn't apply.
   - Got, by all three calls: `<p>Tickets cost $501<sup><a href="#n1"></a></sup> at the door.</p>`
   - Adding ` sharply` to `Sales rose<sup>1</sup> in May.` gives `Sales rose<sup></sup> sharply1 in May.`, and adding it to `Sales are up<sup>1</sup> in May.` gives `Sales are up <sup>sharply1</sup> in May.` Of 10,634 such deletions and additions, 10,487 came out wrong. A mark that follows a full stop was fine.

2. **A short word whose typo is fixed takes the link of a word that's deleted before it.**
   - Original: `<p>Ask <a href="/ann">Ann</a> or <a href="/tom">Tpm</a>.</p>`
   - Edited: `Ask Tom.⏎`
   - Right: `<p>Ask <a href="/ann"></a><a href="/tom">Tom</a>.</p>`, which it gives if the typo is `Tmo`. NOTES.md says that a respelled word keeps its tags, and only one letter of three changed.
   - Got, by all three calls: `<p>Ask <a href="/ann">Tom</a><a href="/tom"></a>.</p>`, so Tom links to Ann's page.
   - Likewise `See our online <a>mep</a> now.` edited to `See our map now.` gives `See our map<a></a> now.`

3. **A link ends in the middle of a word, when the word is replaced and the punctuation beside it goes.**
   - Original: `<p>Read the <a href="r.pdf">report</a>, and vote.</p>`
   - Edited: `Read the minutes and vote.⏎`
   - Right: `<p>Read the <a href="r.pdf">minutes</a> and vote.</p>`, as it is with `agenda`. README.md says that a replacement takes the place of what it replaces, and that letters which extend a word stay with it.
   - Got, by all three calls, and by one fix for bytes 9 to 16: `<p>Read the <a href="r.pdf">minute</a>s and vote.</p>`
   - Likewise `the (<a>notes</a>) and` edited to `the summary and` gives `the s<a>ummar</a>y and`. About one in ten such replacements came out wrong.

### Known gaps that could hurt, for the owner to decide

README.md or NOTES.md allows each of these, and I saw each. The first review doesn't list them.

**Text can land in the wrong tags, with no warning.**
- One word that replaces two takes the first one's place. `Price: <del>$20</del> <ins>$15</ins>` edited to `Price: $12` gives `Price: <del>$12</del><ins></ins>`, so the new price is struck out. `the annual <a>report</a>` edited to `the minutes` gives `the minutes<a></a>`. Links are emptied too when `Le <a>lycée</a>` becomes `L'école`, and when `请看<a>报告</a>。` becomes `请阅读文件。`
- Three typo fixes in a row can empty a link. `We have to <a>optoins</a> too choose from.` gives `We have two options to <a></a>choose from.` Links were misplaced in 10 of 98,000 phrases with up to three typos.
- An item that's added to the end of a list goes into the next heading. Adding `Sugar⏎` after `Milk⏎` in `<ul><li>Tea</li><li>Milk</li></ul><h2>Opening hours</h2>` gives `<h2>Sugar<br>Opening hours</h2>`.
- A footnote mark or a no-break space makes two words that trade places no swap. `<a>report</a> annual<sup>1</sup>` gives `<a>annual</a> report<sup>1</sup>`, and `<a>report</a>&nbsp;annual` loses its link.

**A placeholder can be respelled without a refusal, if letters are only added at its ends.** With `$` locked and shown as `Ann`, `Dear $,` edited to `Dear Anne,` gives `Dear $e,`, so every other name gets an `e` too.

**Rewriting a column can be refused.** `<td>29 May</td><td>30 May</td><td>31 May</td>` edited to `30 May⏎31 May⏎1 June⏎` is taken for a move, and refused as `:locked`, though `4 May` to `6 May` can each be made a day later. Nothing is lost.
