const soup = Look { name: "SOUP", price: 500 }
const dearer = Look { name: "SOUP", price: 600 }
const large = Look { name: "SOUP", price: 800, details: ["LARGE"] }
const tea = Look { name: "TEA", price: 200 }

test recognize {
  // A line is added, taken out or moved.
  [soup], [large, soup]                         => [none, 0]
  [soup], [dearer, soup, large]                 => [none, 0, none]
  [soup, dearer], [dearer]                      => [1]
  [soup, tea, large], [large, soup, tea]        => [2, 0, 1]
  [], [soup]                                    => [none]
  [soup], []                                    => []

  // Twins are told apart by what's around them.
  [tea, soup], [soup, tea, soup]                => [none, 0, 1]
  [soup, soup], [dearer, soup]                  => [0, 1]

  // A price, an option or a quantity is mended.
  [soup], [tea, dearer]                         => [none, 0]
  [soup], [large]                               => [0]
  [soup], [large, dearer]                       => [none, 0]
  [soup, soup], [dearer, dearer]                => [0, 1]
  [soup, large], [Look { ..large, price: 900 }, dearer] => [1, 0]
  [soup], [dearer, dearer]                      => [0, none]

  // There's no telling.
  [soup], [tea]                                 => [none]
  [soup], [dearer, Look { ..soup, price: 700 }] => [none, none]
  [soup, dearer], [large]                       => [none]
}
