// How the residents look from close by.
import ./chalk { Picture }
import ./islands { Resident }

const person = `
   ( - - )
    \ _ /
   .-'v'-.
   |  :  |
   |__:__|
    _| |_
  `

// They're told apart by their hats or their hair.
table hat(who: Resident) -> Str {
  :orr       => "_[*]_"
  :morag     => "(~~~)"
  :dougal    => "\\\\|//"
  :tam       => "_===."
  :pym       => "/-o-\\"
  :gunn      => ",(#),"
  :minister  => "_.=._"
  :meal      => ".:::."
  :bapp      => "(___)"
  :tait      => ".-O-."
  :ishbel    => ">o-o<"
  :budge     => "_(=)_"
  :agnes     => "%%%%%"
  :edith     => "&&&&&"
  :flett     => ".--.="
  :rendall   => "=.--."
  :shearer   => "((|))"
  :major     => ".---."
  :groat     => "_[#]_"
  :hector    => ".-|-."
  :muir      => "~=*=~"
  :canon     => "_/+\\_"
  :isbister  => "sSsSs"
  :quire     => "-(o)-"
  :linklater => "_|\"|_"
  :silt      => "\\\\ //"
  :mother    => "ooooo"
  :aunt      => "_/^\\_"
  :skea      => "=[&]="
}

// Draws somebody centered on column x, with their name in the floor below their feet.
pub fn draw(edit picture: Picture, x: Int, feet: Int, who: Resident) {
  picture.stand(x - 4, feet, "  {hat(who)}\n{person}", :white)
  picture.write(x - 2, feet - 6, hat(who), :yellow)
  picture.write_centered(x, feet + 2, " {who.title} ", :blue)
}

test "everyone has a hat of their own, which fits" {
  expect Set.of(Resident.all.map(who => "{hat(who)}")).size == 29
  expect Resident.all.all(who => hat(who).size == 5)
}
