a admire after all already and apologies appears applaud are asks at ate away back backward be begun
being believed bell belly bent bid bluffing boat boom botan botan's bout bow bowl bowls bows by call
calls can ceremony challenge circles come correctly crouch crunch divided do driest dry ease east
eaten edge eight ends enter every everyone exactly excusing far feet fewer find fishing flawless
floe folded foot for four fresh from fwoosh genzo genzo's gets gives gloong go goes great ground
hand hands harbor hardly has hasn't haul he herring hiccups high higher him himself his holds honor
hums iceberg in into is it just ka keel ker kind knees kumo kumo's ladle last launched leaned
leaning leaving length level lies like looks lovely low lunch made moment more nobody none notes of
off on one open or order others out outward past pats pausing pip plip ploosh plop plunk pot press
quietly rainbow rains raises right ring ripple rivals robes round rounds sea seal secretly serve
share skid skids skips slides slow small snores softly some speaking splash splish sploosh splosh
stands stew still stone straight superb take takes temple tetsu tetsu's thanks that the their they
think thoom through thunk tide to toes too total toward towel towels turn twice until very view
wakes was wash washing water wave way weight west wet while whoomph will win with wrap wrestlers
wrong yet you you're your
