# Notes

## Open questions
- **What does "viewing the updated original" mean, if the caller made the pieces?** Updating the old pieces would miss an edit that turns `a < b` into a tag. So the caller gives a function that makes the pieces, and the updated original is read again with it.
- **May an edit add hidden pieces?** The spec only forbids dropping and reordering them. A new tag could unpair the others, so adding one is refused too.

## Rules that must always hold
1. When I view my updated document, I see exactly the text that I sent back.
2. If that can't be done, nothing is changed, and I'm told which of my changes was the trouble.
3. What I didn't change stays byte for byte as it was, with its escapes and spacing.
4. None of my tags is lost, added or put out of order.
5. A view that comes back unchanged gives me my original.
