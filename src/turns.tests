fn is_same_archive(a: Url, b: Url) -> Bool { file_name(web.site(a)) == file_name(web.site(b)) }

test "an archive is its scheme, host and port, however they're spelt" {
  expect is_same_archive("http://a.example", "http://A.Example:80/surveys/?year=2026")
  expect is_same_archive("https://a.example", "https://a.example.:443/")
  expect is_same_archive("http://[::1]:81", "http://[0:0::0001]:81")

  expect not is_same_archive("http://a.example:443", "https://a.example")
  expect not is_same_archive("http://a.example", "http://b.example")
  expect not is_same_archive("http://a.example", "http://a.example:81")
  expect not is_same_archive("http://[::1]", "http://[::2]")
}
