Diego is Arthur's grandson.
Emil is Arthur's son-in-law.
Grace is Arthur's granddaughter.
Zoé is Arthur's daughter.
Luis is Arthur's grandson.
Max is Arthur's son-in-law.
Sara is Arthur's wife.
Sarah is Arthur's daughter.
Esmé is Arthur's granddaughter.

Arthur is Diego's grandfather.
Emil is Diego's uncle.
Grace is Diego's cousin.
Zoé is Diego's aunt.
Luis is Diego's brother.
Max is Diego's father.
Sara is Diego's grandmother.
Sarah is Diego's mother.
Esmé is Diego's sister.

Arthur is Emil's father-in-law.
Diego is Emil's nephew.
Grace is Emil's daughter.
Zoé is Emil's wife.
Luis is Emil's nephew.
Max is Emil's sister-in-law's husband.
Sara is Emil's mother-in-law.
Sarah is Emil's sister-in-law.
Esmé is Emil's niece.

Arthur is Grace's grandfather.
Diego is Grace's cousin.
Emil is Grace's father.
Zoé is Grace's mother.
Luis is Grace's cousin.
Max is Grace's uncle.
Sara is Grace's grandmother.
Sarah is Grace's aunt.
Esmé is Grace's cousin.

Arthur is Zoé's father.
Diego is Zoé's nephew.
Emil is Zoé's husband.
Grace is Zoé's daughter.
Luis is Zoé's nephew.
Max is Zoé's brother-in-law.
Sara is Zoé's mother.
Sarah is Zoé's sister.
Esmé is Zoé's niece.

Arthur is Luis's grandfather.
Diego is Luis's brother.
Emil is Luis's uncle.
Grace is Luis's cousin.
Zoé is Luis's aunt.
Max is Luis's father.
Sara is Luis's grandmother.
Sarah is Luis's mother.
Esmé is Luis's sister.

Arthur is Max's father-in-law.
Diego is Max's son.
Emil is Max's sister-in-law's husband.
Grace is Max's niece.
Zoé is Max's sister-in-law.
Luis is Max's son.
Sara is Max's mother-in-law.
Sarah is Max's wife.
Esmé is Max's daughter.

Arthur is Sara's husband.
Diego is Sara's grandson.
Emil is Sara's son-in-law.
Grace is Sara's granddaughter.
Zoé is Sara's daughter.
Luis is Sara's grandson.
Max is Sara's son-in-law.
Sarah is Sara's daughter.
Esmé is Sara's granddaughter.

Arthur is Sarah's father.
Diego is Sarah's son.
Emil is Sarah's brother-in-law.
Grace is Sarah's niece.
Zoé is Sarah's sister.
Luis is Sarah's son.
Max is Sarah's husband.
Sara is Sarah's mother.
Esmé is Sarah's daughter.

Arthur is Esmé's grandfather.
Diego is Esmé's brother.
Emil is Esmé's uncle.
Grace is Esmé's cousin.
Zoé is Esmé's aunt.
Luis is Esmé's brother.
Max is Esmé's father.
Sara is Esmé's grandmother.
Sarah is Esmé's mother.
