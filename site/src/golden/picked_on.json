{"trouble":"picked_on","moves":[
{"tell":"owl"},{"tell":"sea"},{"tell":"dragon"},{"tell":"furious"},{"tell":"pillow"},{"tell":"just_two"},"go_on","go_on",
{"tell":"fox"},"tell_the_rest","go_on","go_on",
{"tell":"fox"},{"tell":"sea"},{"tell":"dragon"},{"tell":"watching"},{"tell":"flee"},{"tell":"light_on"},"go_on","go_on","go_on",
{"tell":"fox"},{"tell":"sea"},{"tell":"dragon"},{"tell":"searching"},"tell_the_rest","go_on","go_on",
{"tell":"fox"},{"tell":"sea"},{"tell":"dragon"},{"tell":"searching"},{"tell":"flee"},{"tell":"open_window"},"go_on","go_on",
{"tell":"fox"},{"tell":"sea"},{"tell":"dragon"},{"tell":"searching"},{"tell":"wave"},{"tell":"letter"},"go_on","go_on",
{"tell":"fox"},{"tell":"sea"},{"tell":"dragon"},{"tell":"searching"},{"tell":"wave"},{"tell":"make_room"},"go_on","go_on",
{"tell":"fox"},{"tell":"jellies"},{"tell":"giant"},"go_on",{"tell":"no_fault"},"go_on","tell_the_rest","go_on","go_on",
{"tell":"fox"},{"tell":"jellies"},{"tell":"dragon"},{"tell":"searching"},{"tell":"say_stop"},"tell_the_rest","go_on","go_on",
{"tell":"fox"},{"tell":"jellies"},{"tell":"dragon"},{"tell":"no_fault"},{"tell":"own_up"},{"tell":"tell_all"},"go_on","go_on","go_on",
{"tell":"fox"},{"tell":"jellies"},{"tell":"dragon"},{"tell":"sad"},"tell_the_rest","go_on","go_on",
{"tell":"fox"},{"tell":"jellies"},{"tell":"dragon"},{"tell":"searching"},{"tell":"say_stop"},"go_on","tell_the_rest","go_on","go_on",
{"tell":"fox"},{"tell":"jellies"},{"tell":"dragon"},{"tell":"lonely"},{"tell":"own_up"},{"tell":"tell_all"},"go_on","go_on"
]}
