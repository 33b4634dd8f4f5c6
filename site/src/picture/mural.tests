import test_tabs { css }

import ../browsing { fortnight, open_game }
import ../game { Move }

with test_tabs

test "she doesn't chalk a star for a lost something that you never told" {
  tab = open_game(:guilty, fortnight(:guilty, []) + List.filled(6, Move.go_on))
  expect tab.count(css("[data-detail=searching]")) == 1
  expect tab.count(css("[data-detail=searching] [d='{star(-16, 2, 36)}']")) == 0
}
