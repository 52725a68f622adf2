# The early shift, with a few mistakes
chute North overflow Spare
chute East overflow West
chute West overflow East
chute Spare

rule N -> North
rule N1 -> Nroth
rule "E1 " -> East
rule E11 -> Spare
rule SW -> West
rule SW1 -> West
rule sw1 -> East
