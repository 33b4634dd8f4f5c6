{"trouble":"left_out","moves":[
{"tell":"bear"},{"tell":"rooftops"},{"tell":"giant"},{"tell":"wicked"},{"tell":"hide"},{"tell":"just_two"},"go_on","go_on",
{"tell":"bear"},{"tell":"rooftops"},{"tell":"dragon"},"tell_the_rest","go_on","go_on",
{"tell":"bear"},{"tell":"sea"},{"tell":"dragon"},{"tell":"wicked"},{"tell":"peek"},"tell_the_rest","go_on","go_on",
{"tell":"bear"},{"tell":"socks"},{"tell":"dragon"},{"tell":"watching"},"go_on","tell_the_rest","go_on","go_on",
{"tell":"bear"},{"tell":"socks"},{"tell":"dragon"},{"tell":"wicked"},{"tell":"peek"},{"tell":"lock_door"},"go_on","go_on",
{"tell":"owl"},{"tell":"rooftops"},"tell_the_rest","go_on","go_on",
"tell_the_rest","go_on","go_on",
{"tell":"owl"},{"tell":"socks"},{"tell":"dragon"},{"tell":"wicked"},{"tell":"invite"},"go_on","tell_the_rest","go_on","go_on",
{"tell":"owl"},{"tell":"socks"},{"tell":"dragon"},{"tell":"wicked"},{"tell":"peek"},{"tell":"light_on"},"go_on","go_on",
{"tell":"owl"},{"tell":"forest"},{"tell":"dragon"},{"tell":"watching"},{"tell":"peek"},{"tell":"make_room"},"go_on","go_on","go_on",
"tell_the_rest","go_on","go_on",
{"tell":"owl"},{"tell":"forest"},{"tell":"dragon"},{"tell":"lonely"},"go_on",{"tell":"hold_hands"},"go_on","tell_the_rest","go_on","go_on",
{"tell":"owl"},{"tell":"forest"},{"tell":"dragon"},{"tell":"watching"},{"tell":"invite"},"tell_the_rest","go_on","go_on"
]}
