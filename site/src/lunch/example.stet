// A lunch to try the page with, which has a little of everything that goes wrong.

pub const chat = """
  Priya: Ordering from Saigon Corner at noon. What does everyone want?
  Marcus: chicken banh mi and a thai iced tea please
  Mei: wonton soup + a lemonade
  Tom: large beef pho, no cilantro
  Dana: tofu banh mi for me 🙏
  Jorge: same as Tom
  Aisha: lemongrass chicken bowl, and spring rolls to share with Mei and Dana
  Ben: wonton soup and a coke
  Ben: actually make that a vietnamese coffee
  Priya: I'll have the papaya salad and a thai iced tea
  Mei: um, my soup never came 😢
  """

pub const receipt = """
  SAIGON CORNER
  Order #4417
  1 LUNCH COMBO A         17.20
      CHKN BANH MI (10.50)
      WONTON SP
      THAI ICED TEA
  2 PHO BEEF LG           29.00
  1 MUSHRM BANH MI        11.00
  1 LUNCH COMBO B         22.10
      LMNGRS CHKN BWL (13.50)
      SPR ROLL 4PC (7.50)
      VIET COFFEE
  1 WONTON SP              6.50
  1 PAPAYA SLD             9.50
  1 THAI ICED TEA          4.50
  1 SHRMP CHIPS            3.20
  SUBTOTAL               103.00
  TAX 10%                 10.30
  DELIVERY                 3.99
  TIP                     12.00
  TOTAL                  129.29
  """
