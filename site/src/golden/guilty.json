{"trouble":"guilty","moves":[
{"tell":"fox"},{"tell":"sea"},{"tell":"dragon"},{"tell":"wicked"},{"tell":"hide"},{"tell":"just_two"},"go_on","go_on",
{"tell":"fox"},{"tell":"sea"},{"tell":"dragon"},{"tell":"wicked"},{"tell":"hold_hands"},{"tell":"dream"},"go_on","go_on",
{"tell":"fox"},{"tell":"sea"},{"tell":"storm"},{"tell":"showing_off"},{"tell":"hold_hands"},{"tell":"letter"},"go_on","go_on","go_on",
{"tell":"fox"},{"tell":"sea"},{"tell":"storm"},{"tell":"searching"},"tell_the_rest","go_on","go_on",
{"tell":"fox"},{"tell":"sea"},{"tell":"storm"},{"tell":"watching"},"tell_the_rest","go_on","go_on",
{"tell":"fox"},{"tell":"sea"},{"tell":"storm"},{"tell":"watching"},{"tell":"hold_hands"},{"tell":"letter"},"go_on","go_on",
{"tell":"fox"},{"tell":"forest"},{"tell":"storm"},{"tell":"sad"},"go_on",{"tell":"hold_hands"},{"tell":"mend"},"go_on","go_on","go_on",
{"tell":"fox"},{"tell":"forest"},{"tell":"storm"},{"tell":"watching"},{"tell":"peek"},"go_on","tell_the_rest","go_on","go_on",
{"tell":"fox"},{"tell":"umbrellas"},{"tell":"storm"},{"tell":"watching"},{"tell":"hold_hands"},{"tell":"mend"},"go_on","go_on",
{"tell":"fox"},{"tell":"umbrellas"},{"tell":"storm"},{"tell":"watching"},{"tell":"hold_hands"},{"tell":"light_on"},"go_on","go_on",
{"tell":"fox"},{"tell":"umbrellas"},{"tell":"storm"},{"tell":"showing_off"},{"tell":"own_up"},"go_on","tell_the_rest","go_on","go_on",
{"tell":"fox"},{"tell":"umbrellas"},{"tell":"storm"},{"tell":"greedy"},"tell_the_rest","go_on","go_on",
"tell_the_rest","go_on","go_on"
]}
