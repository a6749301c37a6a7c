+----------------------------------------------------------+
:                                                          :
:                  ~~~~~~                                  :
:      │     F↗  ~~~~~~~~~~                                :
:      │   /     ~~~~~~~~~~                                :
:      │ /       ~~~~~~~~~~                  f↖    ║       :
:      / ──────    ~~~~~~                      \\  ║       :
:    /       F↗                                  \\║       :
:────────────S→                              ══════\\      :
:    \       F↘                              f↖      \\    :
:      \ ──────                              s←════════════:
:      │ \                                   f↙      //    :
:      │   \                       ~~~~~~    ══════//      :
:      │     F↘                  ~~~~~~~~~~      //║       :
:                                ~~~~~~~~~~    //  ║       :
:                                ~~~~~~~~~~  f↙    ║       :
:                                  ~~~~~~                  :
:                                                          :
+----------------------------------------------------------+
