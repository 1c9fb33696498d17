fn key(text: Str) -> Key { copy text.bytes }

test "a batch has puts, deletions and blank lines" {
  expect parse("put a\\x20b  two words\\n\r\n\ndelete c\nput d \n")
    == [:put(key("a b"), copy " two words\n".bytes), :delete(key("c")), :put(key("d"), [])]
  expect parse("").is_empty()
}

test "a bad line is reported by its number" {
  line = each("put a", "put", "delete a b", "delete ", "get a", `put a \q`, "put  a")
  expect parse("put a b\n\n{line}\n") fails BadLine { number: 3, .. }
}

test "a batch that ends partway through a line is refused" {
  expect parse("put a b\ndelete chat/1") fails BadLine { number: 2, .. }
}

test "a batch is a sole deletion only if it has no other effect" {
  expect sole_deletion(parse(each("delete a\n", "put a 1\ndelete a\n"))) == key("a")
  others = each("", "delete a\nput a 1\n", "delete b\ndelete a\n", "put b 1\ndelete a\n")
  expect sole_deletion(parse(others)) is none
}
