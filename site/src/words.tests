test "the list is four-letter words in capitals, in order and without repeats" {
  expect listed.size > 2000
  expect listed.all(word => word.size == 4 and word.bytes.all(byte => byte is 'A'..='Z'))
  for at in 1..listed.size { expect listed[at - 1] < listed[at] }
}

test "every fish and every bird is listed" {
  expect fishes.all(word => is_listed(word))
  expect birds.all(word => is_listed(word))
}

expect not is_listed("FOSH")

expect are_one_apart("FISH", "DISH")
expect are_one_apart("FISH", "FIST")
expect not are_one_apart("FISH", "FISH")
expect not are_one_apart("FISH", "FAST")
expect not are_one_apart("FOWL", "FLOW")
expect not are_one_apart("FISH", "DISHY")

expect differences("FISH", "FOWL") == 3

expect tidy(" f-i5shes") == "FISH"
expect tidy("é!") == ""
