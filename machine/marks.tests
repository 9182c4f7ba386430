test without_marks {
  "Yes"                => "Yes"
  "Yes.,!?)।\u{6D4}。" => "Yes"
  " No \t!\r\n?\u{C}"  => " No"
  "是。"               => "是"
  ".a.b."              => ".a.b"
  "a.;"                => "a.;"
  "a…"                 => "a…"
  "a！"                => "a！"
  "a\u{A0}."           => "a\u{A0}"
  "a\u{B}."            => "a\u{B}"
  " ? 。"              => " ? 。"
  ""                   => ""
}
