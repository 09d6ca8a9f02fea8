Renumbered:
  line 17: equation 2 is now equation 1
  line 18: equation 1 is now equation 2
  line 19: figure 2 is now figure 1
  line 20: figure 1 is now figure 2
  line 25: reference 1 is now reference 2
  line 26: reference 2 is now reference 1
  line 30: reference 6 is now reference 5
Merged:
  line 29: reference 5 was the same work as reference 2, and is now reference 1: J. Lee (2019), Corroded stirrups, https://doi.org/10.5555/CS.19
Uncited:
  line 30: reference 5: Berg A. Timber joints. 1998.
Numbers that link to nothing:
  line 14: "[3]": reference 3 keeps its number
