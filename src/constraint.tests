fn limit_of(constraint: Str) -> Text { most_ticks([constraint])?.decimal() else "none" }

test limit_of {
  "count-selected(.) <= 1"                                   => "1"
  "count-selected(.) < 2"                                    => "1"
  "count-selected(.) <= 03.0"                                => "3"
  "count-selected(.) < 100000000000000000000"                => "99999999999999999999"
  "count-selected(.)<=10and(true())and count-selected(.)<10" => "9"
  "count-selected(.) <= 3 and ('never closed"                => "3"
  "count-selected(.) <= 3 and true()or true()"               => "none"
  "count-selected(.) <= '3'"                                 => "none"
  "count-selected(.) < = 3"                                  => "none"
}

test "any text can be read" (text: Text) {
  expect most_ticks([text[..]]) is none or text.contains("count-selected")
}
