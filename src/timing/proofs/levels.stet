part of levels

pub proof fn levels_are_in_order(levels: Levels) {
  claim levels.at(10) < levels.at(50) < levels.at(90)
}
