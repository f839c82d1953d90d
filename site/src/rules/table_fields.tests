test guess_type {
  "quantity"    => :integer
  "login count" => :integer
  "Stars"       => :integer
  "unit price"  => :decimal
  "total "      => :decimal
  "taxAmount"   => :decimal
  "joined_on"   => :date
  "birth date"  => :date
  "seen at"     => :timestamp
  "is active"   => :boolean
  "Has pets"    => :boolean
  "has count"   => :integer
  "is on"       => :date
  "price list"  => :text
  "discount"    => :text
  "island"      => :text
  "that is"     => :text
  ""            => :text
}
