# The early shift, with a few mistakes
chute North capacity 400 overflow Spare
chute East overflow West
chute West overflow East
chute Spare capacity 200

rule N -> North
rule N1 -> Nroth
rule "E1 " -> East
rule E11 -> Spare
rule SW -> West
rule SW1 -> West
rule sw1 -> East
