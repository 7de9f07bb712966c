title,quantity,type,cost,rules,symbols,power,back
Lamplighter,4,Unit,1 coin,When played: look at the top card of your deck.,sun,1,
Harbor Guard,3,Unit,2 coin,Enemies must attack Harbor Guard first.,2 shield,2,
Smuggler,3,Unit,2 coin,{tap}: Discard a card to gain 2 {coin}.,moon,1,
Tide Witch,2,Unit,3 coin,"When played: return a unit to its owner's hand.
If it was yours, gain {gem}.",water moon,2,
Bell Diver,2,Unit,2 coin,"At dusk, roll {die}. On a 5 or 6, take a card from the wreck.",water gear,1,
Admiral of the Drowned Fleet,1,Unit,5 coin,Your other units have +1 {sword}.,crown 2 sword skull,5,
Kraken,1,Unit,5 coin,"When played: sink a ship.
It can't be healed, moved or bribed.",3 sword 2 water,7,
Fair Wind,4,Tactic,1 coin,Move a ship one space {arrow} and draw a card.,flag,,
Mutiny,2,Tactic,3 coin,"Choose an enemy ship. Its owner reveals their hand and may discard any number of cards that show {sword}. If they discard fewer than the ship has crew, take control of it until the end of your next turn, and then return it to the nearest harbor with its cargo. Otherwise they draw that many cards, and you lose 2 {heart}.",skull sword,,
Ship's Surgeon,2,Unit,2 coin,{tap}: Heal 2 {heart}.,plus potion,1,
Squall,2,Event,,Each ship at sea takes 1 {bolt}.,bolt water,,Event
Dead Calm,1,Event,,No ship moves this round.,sun,,Event
