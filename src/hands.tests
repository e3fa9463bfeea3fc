fn busy_parts(from: Move, to: Move, is_regrouped: Bool) -> List<Part> {
  Part.all.filter(part => Handover { from, to, is_regrouped }.busy(part) is not none)
}

test busy_parts {
  :allemande(:neighbors, :right, 3), :chain(:robin), false => [:robin_one, :robin_two]
  :allemande(:neighbors, :left, 3), :chain(:robin), false  => []
  :allemande(:neighbors, :left, 3), :chain(:lark), false   => [:lark_one, :lark_two]
  :swing(:neighbors), :allemande(:larks, :right, 3), false => [:lark_one, :lark_two]
  :swing(:neighbors), :allemande(:larks, :left, 3), false  => []
  :swing(:neighbors), :chain(:robin), false                => []
  :swing(:partners), :twirl, false                         => []
  :swing(:neighbors), :twirl, false                        => [:lark_one, :robin_one, :lark_two, :robin_two]
  :twirl, :allemande(:neighbors, :right, 2), false         => [:lark_one, :lark_two]
  :twirl, :star(:left, 4), true                            => [:robin_one, :robin_two]
  :twirl, :slide(:left), true                              => []
  :slide(:left), :star(:left, 4), false                    => []
  :twirl, :twirl, true                                     => []
  :chain(:robin), :star(:left, 4), false                   => []
  :allemande(:larks, :left, 3), :swing(:partners), false   => []
  :star(:left, 4), :allemande(:ones, :left, 2), false      => [:lark_one, :robin_one]
  :star(:left, 4), :star(:left, 4), false                  => []
  :star(:left, 4), :star(:left, 4), true                   => [:lark_one, :robin_one, :lark_two, :robin_two]
  :allemande(:partners, :left, 2), :allemande(:partners, :left, 2), true => []
}
