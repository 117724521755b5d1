# Reviews

## 2027-01-09, after "Take someone who has left off the tab"

**Tried:** some 130 chats and receipts (small talk, odd names, footers, voids and deals), and on the tab: leaving while uneven, chains of names, correcting a kept lunch, two windows, a double click, full storage and a save that was cut short. The built page took under a second a step in Chromium, with 100 people and 300 lines, and with 1,500 messages. Nothing panicked, the shares and the refund matched the total that was read, and no bug was found in leaving or coming back.

### Bugs, worst first

Each was seen on the page. **In all of them the page has no question open,** and the figures add up. A slash stands for a new line, and whoever speaks first paid. Monday is `Ann: burger / Bo: soup / Cy: tea` with `BURGER 10.00 / SOUP 5.00 / TEA 3.00 / TAX 1.80 / TOTAL 19.80`.

1. **Mending a name in the chat loses that they paid.**
   - Keep Monday with `bo` for `Bo`, ticked as paid, so that the tab has bo even. Reopen it, change `bo` to `Bo` and put it back. Bo should still be even, since names that differ only in capitals are one person, and the README says that the page tells of other answers that an edit loses. The tick is gone, and the tab says that Bo owes 5.50. The tick also goes before a lunch is kept, and for `Bo` to `Bo Chan`.
   - Keep Monday with Cy chosen under "Who paid", so that Cy is owed 16.50. Reopen it, change `Cy` to `Cy Young` and put it back. The page should keep the payer, or ask. Ann becomes the payer and is owed 8.80, and Cy Young owes 3.30. The only sign is "Ann paid $19.80" in the dialog.
2. **Small talk splits someone's own dish with others.** With `BURGER 12.00 / RAMEN 15.00 / TEA 3.00 / TOTAL 30.00`, each of these should give Ann 12.00, Bo 15.00 and Cy 3.00, since nobody offers to share.
   - `Ann: burger / Ann: is that it for everyone? / Bo: ramen / Cy: tea` gives 4.00, 19.00 and 7.00.
   - `Ann: burger / Bo: hi everyone ramen for me / Cy: tea` gives 17.00, 5.00 and 8.00.
   - `Ann: burger / Bo: ramen for me please, Ann / Cy: tea` gives 19.50, 7.50 and 3.00.
3. **An order is charged to the wrong speaker.** With `SALAD 10.00 / TEA 3.00 / TOTAL 13.00`, whoever asked for the tea should owe 3.00.
   - `Ann Lee  11:02 AM / salad / Cy Young (he/him/his)  11:04 AM / tea` gives Ann Lee all 13.00, and Cy no card. So does a speaker called `Young, Cy`, or `🌸` in WhatsApp's format.
   - `Ann Lee  11:02 AM / salad / Bo Chan  11:03 AM / For me: ramen / Cy Young  11:04 AM / For me: tea`, with `RAMEN 15.00` too and a total of 28.00, bills a person called "For me" 18.00. Bo and Cy have no cards.
4. **What's charged or taken off under the first total is dropped.** `Ann: burger / Bo: soup` with `BURGER 10.00 / SOUP 5.00 / TOTAL 15.00 / SERVICE 12.5% 1.88 / TO PAY 16.88` should share 16.88, which is what was paid, and does if the last row says `TOTAL DUE`. It shares 15.00. With `DISCOUNT -3.00 / TO PAY 12.00` under the total, it shares 15.00 for a bill of 12.00.
5. **A void or a refund of one dish is spread over everyone.** The chat is `Ann: burger / Bo: soup`.
   - `BURGER 10.00 / SOUP 5.00 / VOID -5.00 / TOTAL 10.00` should give Ann 10.00 and Bo nothing, since the README says that a void comes off the line whose price it has. Ann gets 6.67, and Bo pays 3.33 for the voided soup.
   - Paste `BURGER 10.00 / SOUP 5.00 / TAX 1.50 / TOTAL 16.50 / SOUP REFUND -5.50 / NEW TOTAL 11.00`, and mark the soup as never arrived. Ann's share should be 11.00, with nothing to claim. It's 7.33, and the page claims another 3.67 for a soup that's been refunded in full.
6. **A dish with "bag" or "tip" in its name is shared as a fee,** and can't be given to anyone or marked. `Ann: pho / Bo: spice bag` with `PHO 12.00 / SPICE BAG 9.00 / TOTAL 21.00` should give Ann 12.00 and Bo 9.00. It gives Ann 21.00 and Bo nothing. `MONEY BAG`, `PRETZEL BAG` and `RIB TIP DINNER` are fees too.
7. **A discount goes to the wrong place, by how it's laid out.**
   - `Ann: burger / Bo: salad` with `1 BURGER 10.00 / 1 SALAD 10.00 / 10% OFF ORDER -2.00 / TOTAL 18.00`, and the last two rows indented to line up with the names, should give 9.00 each, since a discount on the order follows the food. It gives Ann 10.00 and Bo 8.00.
   - Paste `Ann: burger / Bo: wrap` with `BURGER 12.00 / WRAP 9.00 / FREE DELIVERY -3.00 / DELIVERY 3.00 / TOTAL 21.00`, and mark the wrap as never arrived. The refund should be 9.00 and Ann's share 12.00, as they are with the two delivery rows the other way round. They're 7.72 and 13.28.

### For the owner to decide

README.md names each of these, so they look deliberate, but they could hurt someone.

- **Someone who leaves while uneven keeps their card,** and is offered for a payment, though the ticket says that they have none. This is the README's open question.
- **"Yes, and put the old one on the tab" drops edits made since the latest answer.** Tick Bo as paid on Monday, and then add `TIP 9.00` with a total of 28.80, which Settle up shows. Paste another lunch over it and keep the old one. It's kept at 19.80, and the mended receipt is gone.
- **A new receipt under the same chat keeps the old ticks and marks,** with only a note on the Paste step. If the office orders its usual again, Bo is shown as having paid.
- **A single suggested tip is charged.** `TOTAL 16.50 / VISA 16.50 / Suggested tip / 18% tip 2.97` shares 19.47.
- **A mark can move to someone else.** With two soups and Bo's marked as never arrived, rename Bo and put Cy first. Bo then pays 5.00 for it and Cy pays nothing, with no question, which breaks the second rule.
- **Misread wordings cost money with no question** if the dish is on the receipt. "Is the soup good?" and "I don't want a coke" are charged to the speaker, "2 cokes, Cy gets one" charges Cy nothing, and "pizza with peppers" gets the dearer one with PEPPERONI.
- **A deal that one person has all of isn't checked** against its parts' prices unless they're printed, so the third rule can be broken unseen.
- **Every payer who wasn't in the chat is one person.** With "Someone else" paying for two lunches, Me is owed for both.
- **Payments change their currency.** Record £3.00, remove its lunch and keep one in rupees, and it clears a debt of ₹3.00.
- **A second receipt can be left out unannounced,** if its dish is unknown and costs what the first bill did, as `FLAPJACK 15.00 / TOTAL 15.00` does under a total of 15.00.

## 2027-01-09, a second look

The code hasn't changed since the review above, and its bugs aren't repeated here.

**Tried,** on the built page in Chromium: some 100 lunches, about lines of several deals, multibuys, typed prices, substitutes, complaints, "everyone", guests, numbered dishes and rupee bills. Also changing an earlier answer, double clicks on questions and payments, a phone's width, and a receipt of 475 items, which took about a second a step at worst. Nothing panicked, and the shares and the refund matched the total. No bug was found in a substitute's figures, in double clicks or on the phone.

### Bugs, worst first

Each was seen on the page. The figures are with no question open, unless it says otherwise. A slash stands for a new line, `→` for an indent, and whoever speaks first paid.

1. **Two of one deal on a line hold only one main dish, so one person pays for both.** `Ann: burger combo / Bo: burger combo` with `2 BURGER COMBO 24.00 / → 2 FRIES / → 2 COKE / TOTAL 24.00` should give 12.00 each, since the README deals such a line out among those who each asked for one. It does if the parts have no counts. The page lists one burger, says that "the receipt has too few", and offers only to give it to Ann or to Bo. After "Ann had BURGER" and "Never charged", Ann owes 24.00 and Bo nothing.
   - Three parts with no counts, `→ FRIES / → COKE / → COOKIE`, give the same figures and questions.
   - It also invents dishes. `Ann: pad thai / Bo: green curry` with `2 LUNCH SPECIAL 20.00 / → 1 PAD THAI / → 1 GREEN CURRY / TOTAL 20.00` has two dishes, at 10.00 each. The page lists four, charges Ann 15.00 while it asks who had the other two, and offers to claim them back.
2. **"My pizza never came" is ignored, so its speaker pays for it.** `Ann: salad / Bo: pepperoni pizza / Bo: my pizza never came` with `SALAD 10.00 / LG PEPPERONI 16.00 / TOTAL 26.00` should ask about that line, since the README says that the complaint is about the speaker's food. It does ask if Ann says "Bo's pizza never came". The page says "No questions left", Bo owes 16.00 and nothing is claimed. So it goes for "my soup" after `tom yum soup` with `TOM YUM`, "my juice" after `orange juice` with `OJ`, and "my combo" after `combo A` with `COMBO A 12.00 / → BURGER / → FRIES / → COKE`.
3. **A price that's typed for one deal's part replaces another's printed price, and breaks the third rule.** Paste `Ann: burger / Bo: large fries / Cy: wrap / Di: small fries` with `COMBO A 13.00 / → BURGER (10.00) / → FRIES / → LARGE / COMBO B 9.00 / → WRAP (8.00) / → FRIES (2.00) / → SMALL / TOTAL 22.00`. The page asks what FRIES costs, to decide "how COMBO A is divided". Type 5.00. COMBO B should stay at 7.20 for Cy and 1.80 for Di. Di now pays 3.46 for small fries that the receipt prices at 2.00, and Cy pays 5.54.
4. **"Everyone" leaves out people who have no other dish.**
   - `Ann: pizza for everyone / Bo: yes please / Cy: count me in` with `PIZZA 30.00 / TOTAL 30.00` should give 10.00 each, or ask. Ann owes 30.00. If Cy adds "and a coke", Ann and Cy pay 15.00 each for the pizza, and Bo nothing.
   - With `pizza to share`, the page asks "Who had some?", and pressing **Everyone** also charges Ann all 30.00.
   - The order of the answers changes the shares. Paste `Ann: burger / Bo: the usual / Cy: tea` with `BURGER 10.00 / NACHOS 9.00 / PHO 12.00 / TEA 3.00 / TOTAL 34.00`, and answer Everyone for the nachos and then Bo for the pho. Bo should pay 3.00 of the nachos, as he does when the pho comes first. He pays none, and Ann and Cy pay 4.50 each.
5. **A guest's payment vanishes when their dish is given to someone else.** Paste `Ann: burger / Bo: soup` with `BURGER 10.00 / SOUP 5.00 / TEA 3.00 / TOTAL 18.00`. Type Dave as who the tea is for, tick him as paid, and keep the lunch. Reopen it, give the tea to Bo and put it back. Dave should be owed 3.00 and Ann 5.00, as they are if Dave spoke in the chat. Dave is gone from the tab and Ann is owed 8.00, so she's paid for the tea twice.
6. **A multibuy's saving isn't spread over those whose items formed it,** unless it has one of a few names, such as BOGO. Paste `Ann: pepperoni pizza / Bo: veggie pizza / Cy: salad` with `PEPPERONI PIZZA 10.00 / VEGGIE PIZZA 10.00 / SALAD 10.00 / BUY 1 GET 1 FREE -10.00 / TOTAL 20.00`. By the spec, Ann and Bo should pay 5.00 each and Cy 10.00, or the page should ask which items formed it. They pay 6.67, 6.67 and 6.66. With `2-4-1 PIZZA -10.00` in that row's place, Ann pays 10.00 and Bo nothing.
7. **A number before a dish cuts it into pieces, and "never arrived" claims just one.**
   - `Ann: burger / Bo: 10 wings / Bo: my wings never came` with `BURGER 10.00 / 10 WINGS 12.00 / TOTAL 22.00` asks about the wings. Pressing "WINGS never arrived" should claim 12.00, or leave the question open. It goes, 1.20 is claimed, and Bo pays 10.80. "All 3 of my tacos are missing" and "my order never came" also go after one of three tacos.
   - A menu's number is taken for a count. `Ann: burger / Bo: wonton soup` with `BURGER 10.00 / 38 WONTON SOUP 9.00 / TOTAL 19.00` should give Bo 9.00. It gives him 0.23, and asks 37 questions. If he wrote "38 wonton soup" there are none, and marking the soup claims 0.23.
8. **A missing dish's priced topping is still charged.** Paste `Ann: salad / Bo: burger with bacon / Bo: my burger never came` with `SALAD 9.00 / BURGER 10.00 / → BACON 2.00 / TOTAL 21.00`, and press "BURGER never arrived". The refund should be 12.00, since the bacon is printed under the burger. It's 10.00, and Bo pays 2.00 though he got nothing.
9. **More wordings charge the wrong person,** beyond those that the README lists.
   - `Ann: pizza / Bo: I'll go halves with Ann` with `PIZZA 20.00 / TOTAL 20.00` should give 10.00 each. Ann owes 20.00.
   - `Ann: burger / Bo: in a meeting / Ann: Bo will have the soup` with `BURGER 10.00 / SOUP 5.00 / TOTAL 15.00` should give Bo 5.00. Ann owes 15.00, as she does for "get Bo a soup" and "for Bo, a soup".
   - `Ann: pizza with olives / Olive: soup` with `PIZZA 10.00 / SOUP 5.00 / TOTAL 15.00` charges Olive for half of Ann's pizza. "Burger with chips" does that to Chip.
10. **An Indian bill's tax is taken for food,** though the README says that it reads rupees. Paste `Ann: biryani / Bo: dal` with `BIRYANI ₹300.00 / DAL ₹200.00 / CGST 2.5% ₹12.50 / SGST 2.5% ₹12.50 / TOTAL ₹525.00`, and mark the dal as never arrived. The refund should be ₹210.00, with its tax, and Bo should owe nothing. The page asks who had CGST and SGST, and claims ₹200.00. After answering Everyone, Bo pays ₹12.50 of tax for no food.
11. **A free line counts as the payer's food, so they pay fees for nothing.** Paste `Ann: soup / Bo: pho` with `SOUP 5.00 / PHO 12.00 / UTENSILS 0.00 / DELIVERY 6.00 / TOTAL 23.00`, and mark both dishes as never arrived. Nobody got food, so all 23.00 should be claimed, as it is without that row. The page claims 17.00, and Ann pays 6.00. With fees split evenly, a payer who ordered nothing also gets a share of them.
12. **An answer stays with a name that's gone from the chat.** This is like the first review's first bug, but it adds a person. With the texts in bug 5, answer Bo for the tea, and then change `Bo` to `Bo Chan` in the chat. Bo Chan should owe 8.00, or the page should ask. Bo Chan owes 5.00, and a second person, Bo, owes 3.00. Changing `bo` to `Bo` makes two cards too.
13. **The refund request gives a date as the order's number.** A receipt that begins `SAIGON CORNER / Order date: 01/09/2027 / Order #4417` should be cited as order #4417. The request says "for order 01/09/2027".

### For the owner to decide

These may be deliberate, but they could hurt someone. Monday is as in the first review.

- **A new claim on a lunch whose refund has come isn't awaited.** Keep Monday with the tea marked, and say that 3.30 came. Reopen it, mark the soup and put it back. The Refunds sheet says "No refunds are awaited", and only the lunch's row says that it's 5.50 short.
- **One mark answers a complaint about two people's dishes.** After "both soups are missing", marking Bo's ends the question, and Cy pays for the other.
- **Pressing "Never arrived" twice erases a substitute and its price,** and so drops that claim from the refund. It also ends an open "Same dish?" question. Neither is announced.
- **"Forget them" reaches a kept lunch.** Keep Monday with Bo ticked and the tea marked. Reopen it, paste another lunch over it, press "Forget them", and then "Yes, and put the old one on the tab". Monday loses its tick and its refund, so Bo and Cy owe again.
- **The message for the chat asks for money from people who are ticked as paid.**
