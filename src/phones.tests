fn last_digits(address: Str) -> u32? { of(address)?.last_digits }

test last_digits {
  "2348030000001"                    => 30_000_001
  "+2348030000001"                   => 30_000_001
  "08030000001"                      => 30_000_001
  "030000001"                        => 30_000_001
  "+999999999"                       => 999_999_999
  "99999999999999999999999123456789" => 123_456_789
  "30000001"                         => none
  "+30000001"                        => none
  "++2348030000001"                  => none
  "-2348030000001"                   => none
  "234 8030000001"                   => none
  "2348030000001 "                   => none
  "XXX8030000001"                    => none
  "234803XXXX001"                    => none
  "BANK"                             => none
  "+"                                => none
  ""                                 => none
}
