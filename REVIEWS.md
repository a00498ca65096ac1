# Reviews

## 2027-01-07, at 6d4f956

I read the code, and drove all three calls from a caller that isn't committed. The examples use the demo's format, and ⏎ is a line break.

**Tried:** swaps with known answers, in real prose and in random nests of tags, alone and beside other edits; added, deleted and moved lines; edits outside links; placeholders; several scripts; 100,000 odd texts; and 1 MB pages that were swapped, recased, rewritten, shuffled and emptied. Nothing panicked, and every result that I read again showed the view that it should. All 60,000 lone swaps in nested tags came out right, and 10,000 swaps in 1 MB of prose took 0.1 s.

### Bugs, worst first

1. **A swap in a line that shifts puts its link on an unrelated word of another paragraph.**
   - Original: `<p>Please read the <a href="r.pdf">report</a> annual before you vote on Friday.</p><p>The hall opens at nine and closes at five.</p>`
   - Edited: `Welcome to this year’s meeting of all members.⏎Please read the annual report before you vote on Friday.⏎`
   - Right: the link stays on `report` (the ticket's must-hold 1), or the edit is refused, as it is when the shifted line is unchanged. The ticket only lets a swap be missed where words repeat, and none does.
   - Got, by all three calls, with no warning: `<p>Welcome to this year’s meeting <a href="r.pdf">of</a> all members.</p><p>Please read the annual report before you vote on Friday.</p>`
   - README.md admits this for a "short line", but this one has ten words. A typo fix in place of the swap can do the same.

2. **A swap loses its link when the next line is deleted and ends with a similar word.**
   - Original: `<p>Read the <a href="r.pdf">report</a> annual.<br>We print few reports.</p>`
   - Edited: `Read the annual report.⏎`
   - Right: `<p>Read the annual <a href="r.pdf">report</a>.</p>`, which it gives with `copies` for `reports`. No word repeats and no line shifts, so neither of README.md's limits applies.
   - Got, by all three calls, with no warning: `<p>Read the <a href="r.pdf"></a>annual report.</p>`. That's the empty link that the ticket is about.

3. **A new sentence or line goes inside a link that starts with the same word.**
   - Original: `<p><a href="r.pdf">The report</a> is out.</p>`
   - Edited: `The vote is on Friday.⏎The report is out.⏎`
   - Right: `<p>The vote is on Friday.<br><a href="r.pdf">The report</a> is out.</p>`. README.md says that new text goes outside inline tags, and here that gives the same view.
   - Got, by all three calls: `<p><a href="r.pdf">The vote is on Friday.<br>The report</a> is out.</p>`
   - So does `Read <a>the report</a> today.` edited to `Read the minutes and the report today.` With `our minutes` the link is left alone.

4. **`apply_partly` takes six minutes on a 1 MB page whose view comes back with Windows line ends.**
   - Original: 10,000 copies of `<p>Read the annual report today, and then tell all of those who come by here what you made of it.</p>`
   - Edited: its view, with `\r\n` for each `\n`.
   - Right: the same answer in seconds. `apply` refuses this edit in 0.3 s.
   - Got: 10,000 fixes left out, after 369 s. A tenth of the page takes 2.7 s. Two spaces after each comma took 16 s on 370 KB of prose. README.md gives a cost for each fix that fails, but one habit of an editor is enough to make thousands fail.

5. **A swap gets a good edit in another paragraph refused.**
   - Original: `<td>out of stock</td><td>out of stock</td><p>Read the report annual today.</p><td>out of stock</td><td>on order</td>`
   - Edited: `out of stock⏎out of stock⏎Read the annual report today.⏎on order⏎out of stock⏎`
   - Right: the swap is made and the last two cells are rewritten, as they are without the swap. NOTES.md says that a line which occurs three times doesn't count as moved.
   - Got: `apply` refuses it as `:locked`, and `apply_partly` leaves out the changes to both cells.

6. **A swap is missed when the letter that changes case is a Turkish i.**
   - Original: `<p>Bu <a href="r.pdf">ırmak</a> uzun.</p>`
   - Edited: `Irmak bu uzun.⏎`
   - Right: `<p><a href="r.pdf">Irmak</a> bu uzun.</p>`, since `I` is the capital of `ı`, and the ticket lets case change.
   - Got, by all three calls: `<p>Irmak <a href="r.pdf">bu</a> uzun.</p>`. Likewise `<em>İyi</em> çok adam.` edited to `Çok iyi adam.` gives `<em>Çok</em> iyi adam.`

### Known gaps that could hurt, for the owner to decide

README.md or NOTES.md allows each of these, and I saw each.

**`apply_partly` can lose or garble text.** It lists a fix as left out, but not the harm.
- A half-made move can reverse the meaning. `Do not press the red button.` edited to `Do press the red button  not.`, with two spaces, gives `Do press the red button.`
- A `\r` after two words that trade places makes them no swap, so one can be lost. `<p>See the report annual</p>` edited to `See the annual report\r⏎` gives `<p>See the annual</p>`.
- README.md's two examples of a deleted paragraph are as it says. One loses the dogs' paragraph, and the other gives `Go to the.⏎the.⏎`.

**A link can be emptied, or end up on other text, with no warning.**
- A hyphenated word or a number such as `2,026` counts as two words, so passing it is no swap. `the <a>report</a> year-end today` edited to `the year-end report today` gives `the <a></a>year-end report today`.
- A fix to the word beside a swap makes it no swap. `Teh <a>report</a> annual.` edited to `The annual report.` gives `The<a></a> annual report.`
- Nor are two swaps side by side. `See <a id=1>report</a> annual, <a id=2>chart</a> big here.` edited to `See annual report, big chart here.` empties the first link and puts the second on `report,`.
- Repeated words hide a swap in ordinary prose too. `when <a>a</a> name is used within a block…` lost its link when the two words were swapped and the sentence was also cut short.
- `<a>Ann</a>'s <b>old</b>` edited to `old Ann's` gives `<a></a><b>old</b> Ann's`.
- List items that trade places leave their links behind, so each points to the other's target. That happens to `Home⏎Shop⏎`, and to the first and last of `Apples from Kent⏎Pears from Devon⏎Plums from Wales⏎`.
- A paragraph that moves and also has a typo fixed is taken as rewritten. `<h1>Opening hours</h1><p>Read teh <a>report</a> today.</p>` edited to `Read the report today.⏎Opening hours⏎` gives `<h1>Read the report today.</h1><p>Opening hours<a></a></p>`.
- The demo's format takes `<wbr>` for an opening tag, so `<a>re<wbr>port</a> annual` swaps to `<a>annual re<wbr>port</a>`.

**A swap of two words with different tags of their own is refused,** which is NOTES.md's first open question. Nothing is lost.
