# Reviews

## 2027-01-09, after "Take someone who has left off the tab"

**Tried:** some 130 chats and receipts (small talk, odd names, footers, voids and deals), and on the tab: leaving while uneven, chains of names, correcting a kept lunch, two windows, a double click, full storage and a save that was cut short. The built page took under a second a step in Chromium, with 100 people and 300 lines, and with 1,500 messages. Nothing panicked, the shares and the refund matched the total that was read, and no bug was found in leaving or coming back.

### Bugs, worst first

Each was seen on the page. **In all of them the page has no question open,** and the figures add up. A slash stands for a new line, and whoever speaks first paid. Monday is `Ann: burger / Bo: soup / Cy: tea` with `BURGER 10.00 / SOUP 5.00 / TEA 3.00 / TAX 1.80 / TOTAL 19.80`.

1. **Mending a name in the chat loses that they paid.**
   - Keep Monday with `bo` for `Bo`, ticked as paid, so that the tab has bo even. Reopen it, change `bo` to `Bo` and put it back. Bo should still be even, since names that differ only in capitals are one person, and the README says that the page tells of other answers that an edit loses. The tick is gone, and the tab says that Bo owes 5.50. The tick also goes before a lunch is kept, and for `Bo` to `Bo Chan`.
   - Keep Monday with Cy chosen under "Who paid", so that Cy is owed 16.50. Reopen it, change `Cy` to `Cy Young` and put it back. The page should keep the payer, or ask. Ann becomes the payer and is owed 8.80, and Cy Young owes 3.30. The only sign is "Ann paid $19.80" in the dialog.
2. **Small talk splits someone's own dish with others.** With `BURGER 12.00 / RAMEN 15.00 / TEA 3.00 / TOTAL 30.00`, each of these should give Ann 12.00, Bo 15.00 and Cy 3.00, since nobody offers to share.
   - `Ann: burger / Ann: is that it for everyone? / Bo: ramen / Cy: tea` gives 4.00, 19.00 and 7.00.
   - `Ann: burger / Bo: hi everyone ramen for me / Cy: tea` gives 17.00, 5.00 and 8.00.
   - `Ann: burger / Bo: ramen for me please, Ann / Cy: tea` gives 19.50, 7.50 and 3.00.
3. **An order is charged to the wrong speaker.** With `SALAD 10.00 / TEA 3.00 / TOTAL 13.00`, whoever asked for the tea should owe 3.00.
   - `Ann Lee  11:02 AM / salad / Cy Young (he/him/his)  11:04 AM / tea` gives Ann Lee all 13.00, and Cy no card. So does a speaker called `Young, Cy`, or `🌸` in WhatsApp's format.
   - `Ann Lee  11:02 AM / salad / Bo Chan  11:03 AM / For me: ramen / Cy Young  11:04 AM / For me: tea`, with `RAMEN 15.00` too and a total of 28.00, bills a person called "For me" 18.00. Bo and Cy have no cards.
4. **What's charged or taken off under the first total is dropped.** `Ann: burger / Bo: soup` with `BURGER 10.00 / SOUP 5.00 / TOTAL 15.00 / SERVICE 12.5% 1.88 / TO PAY 16.88` should share 16.88, which is what was paid, and does if the last row says `TOTAL DUE`. It shares 15.00. With `DISCOUNT -3.00 / TO PAY 12.00` under the total, it shares 15.00 for a bill of 12.00.
5. **A void or a refund of one dish is spread over everyone.** The chat is `Ann: burger / Bo: soup`.
   - `BURGER 10.00 / SOUP 5.00 / VOID -5.00 / TOTAL 10.00` should give Ann 10.00 and Bo nothing, since the README says that a void comes off the line whose price it has. Ann gets 6.67, and Bo pays 3.33 for the voided soup.
   - Paste `BURGER 10.00 / SOUP 5.00 / TAX 1.50 / TOTAL 16.50 / SOUP REFUND -5.50 / NEW TOTAL 11.00`, and mark the soup as never arrived. Ann's share should be 11.00, with nothing to claim. It's 7.33, and the page claims another 3.67 for a soup that's been refunded in full.
6. **A dish with "bag" or "tip" in its name is shared as a fee,** and can't be given to anyone or marked. `Ann: pho / Bo: spice bag` with `PHO 12.00 / SPICE BAG 9.00 / TOTAL 21.00` should give Ann 12.00 and Bo 9.00. It gives Ann 21.00 and Bo nothing. `MONEY BAG`, `PRETZEL BAG` and `RIB TIP DINNER` are fees too.
7. **A discount goes to the wrong place, by how it's laid out.**
   - `Ann: burger / Bo: salad` with `1 BURGER 10.00 / 1 SALAD 10.00 / 10% OFF ORDER -2.00 / TOTAL 18.00`, and the last two rows indented to line up with the names, should give 9.00 each, since a discount on the order follows the food. It gives Ann 10.00 and Bo 8.00.
   - Paste `Ann: burger / Bo: wrap` with `BURGER 12.00 / WRAP 9.00 / FREE DELIVERY -3.00 / DELIVERY 3.00 / TOTAL 21.00`, and mark the wrap as never arrived. The refund should be 9.00 and Ann's share 12.00, as they are with the two delivery rows the other way round. They're 7.72 and 13.28.

### For the owner to decide

README.md names each of these, so they look deliberate, but they could hurt someone.

- **Someone who leaves while uneven keeps their card,** and is offered for a payment, though the ticket says that they have none. This is the README's open question.
- **"Yes, and put the old one on the tab" drops edits made since the latest answer.** Tick Bo as paid on Monday, and then add `TIP 9.00` with a total of 28.80, which Settle up shows. Paste another lunch over it and keep the old one. It's kept at 19.80, and the mended receipt is gone.
- **A new receipt under the same chat keeps the old ticks and marks,** with only a note on the Paste step. If the office orders its usual again, Bo is shown as having paid.
- **A single suggested tip is charged.** `TOTAL 16.50 / VISA 16.50 / Suggested tip / 18% tip 2.97` shares 19.47.
- **A mark can move to someone else.** With two soups and Bo's marked as never arrived, rename Bo and put Cy first. Bo then pays 5.00 for it and Cy pays nothing, with no question, which breaks the second rule.
- **Misread wordings cost money with no question** if the dish is on the receipt. "Is the soup good?" and "I don't want a coke" are charged to the speaker, "2 cokes, Cy gets one" charges Cy nothing, and "pizza with peppers" gets the dearer one with PEPPERONI.
- **A deal that one person has all of isn't checked** against its parts' prices unless they're printed, so the third rule can be broken unseen.
- **Every payer who wasn't in the chat is one person.** With "Someone else" paying for two lunches, Me is owed for both.
- **Payments change their currency.** Record £3.00, remove its lunch and keep one in rupees, and it clears a debt of ₹3.00.
- **A second receipt can be left out unannounced,** if its dish is unknown and costs what the first bill did, as `FLAPJACK 15.00 / TOTAL 15.00` does under a total of 15.00.
