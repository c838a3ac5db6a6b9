// What a district is made of. The invented one is in ../town.
import ./grid { Corner, Spot }
import ./plan { Plan }
import ./walks { WalkRules }

// Kindergarten is grade 0.
pub data Child { name: Text, grade: Int }
pub data Family { name: Text, address: Text, door: Spot, children: List<Child> }

// `plan` and `rules` are the ones in force today.
pub data District { school: Corner, families: List<Family>, plan: Plan, rules: WalkRules }
