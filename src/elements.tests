fn Element.outline(self) -> Text {
  "{@namespace}|{@name}({@text}{@children.map(child => child.outline()).join("")})"
}

fn outline(source: Str, depth: Size = 9) -> Text {
  parse(source, depth).outline() catch e { copy e.reason }
}

test "text is joined across comments, with its references and line ends decoded" {
  expect outline(
    "<?xml version='1.0'?>\n<a >1<!-- <b> -->&lt;&#233;&#x1F3AC;<![CDATA[&<]]>\r\n</a >\n"
  ) == "|a(1<é🎬&<\n)"
  expect parse(`<a b = "'>" c='&quot;&amp;lt;'/>`, 1).attributes
    == Map.of_pairs([("b", "'>"), ("c", `"&lt;`)])
}

test "a namespace lasts to the end of the element that declares it" {
  expect outline("<a xmlns='u' xmlns:p='v'><b xmlns=''><c/></b><p:d xmlns:p='w'/><p:e/><f/></a>")
    == "u|a(|b(|c())w|d()v|e()u|f())"
}

test "deep elements are checked, and dropped" {
  expect outline("<a>".repeat(100_000) + "</a>".repeat(100_000), 2) == "|a(|a())"
  expect outline("<a><b><c></b></b></a>", 1).contains("doesn't match")
}

test "a broken document is refused, with the reason" {
  (source, reason) = each(
    ("", "it's cut short"),
    ("<a><!-- </a>", "it's cut short"),
    ("<a/><!--", "it's cut short"),
    ("<a>\n</b>", "its XML has an end tag that doesn't match, on line 2"),
    ("<a/><a/>", "more after its end"),
    ("x<a/>", "a missing <"),
    ("<!DOCTYPE a><a/>", "a broken tag"),
    ("<a b='<'/>", "a broken tag"),
    ("<a b=1/>", `a missing "`),
    ("<a b='1' b='2'/>", "a repeated attribute"),
    ("<a><b xmlns:p='u'/><p:c/></a>", "an undeclared prefix"),
    ("<a>R&D</a>", "a stray &"),
    ("<a>&nbsp;</a>", "an unknown character reference"),
    ("<a>&#xD800;</a>", "an unknown character reference"),
    ("<a>\x00</a>", "a control character"),
  )
  expect outline(source).contains(reason)
  expect parse([0xff, 0xfe], 1) fails Malformed { reason: "it isn't UTF-8" }
}
