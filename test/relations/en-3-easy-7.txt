Diego is Arthur's grandson.
Emil is Arthur's son-in-law.
Esme is Arthur's granddaughter.
Grace is Arthur's daughter.
Luis is Arthur's grandson.
Max is Arthur's son-in-law.
Nora is Arthur's wife.
Olive is Arthur's daughter.
Ruth is Arthur's granddaughter.

Arthur is Diego's grandfather.
Emil is Diego's uncle.
Esme is Diego's cousin.
Grace is Diego's aunt.
Luis is Diego's brother.
Max is Diego's father.
Nora is Diego's grandmother.
Olive is Diego's mother.
Ruth is Diego's sister.

Arthur is Emil's father-in-law.
Diego is Emil's nephew.
Esme is Emil's daughter.
Grace is Emil's wife.
Luis is Emil's nephew.
Max is Emil's sister-in-law's husband.
Nora is Emil's mother-in-law.
Olive is Emil's sister-in-law.
Ruth is Emil's niece.

Arthur is Esme's grandfather.
Diego is Esme's cousin.
Emil is Esme's father.
Grace is Esme's mother.
Luis is Esme's cousin.
Max is Esme's uncle.
Nora is Esme's grandmother.
Olive is Esme's aunt.
Ruth is Esme's cousin.

Arthur is Grace's father.
Diego is Grace's nephew.
Emil is Grace's husband.
Esme is Grace's daughter.
Luis is Grace's nephew.
Max is Grace's brother-in-law.
Nora is Grace's mother.
Olive is Grace's sister.
Ruth is Grace's niece.

Arthur is Luis's grandfather.
Diego is Luis's brother.
Emil is Luis's uncle.
Esme is Luis's cousin.
Grace is Luis's aunt.
Max is Luis's father.
Nora is Luis's grandmother.
Olive is Luis's mother.
Ruth is Luis's sister.

Arthur is Max's father-in-law.
Diego is Max's son.
Emil is Max's sister-in-law's husband.
Esme is Max's niece.
Grace is Max's sister-in-law.
Luis is Max's son.
Nora is Max's mother-in-law.
Olive is Max's wife.
Ruth is Max's daughter.

Arthur is Nora's husband.
Diego is Nora's grandson.
Emil is Nora's son-in-law.
Esme is Nora's granddaughter.
Grace is Nora's daughter.
Luis is Nora's grandson.
Max is Nora's son-in-law.
Olive is Nora's daughter.
Ruth is Nora's granddaughter.

Arthur is Olive's father.
Diego is Olive's son.
Emil is Olive's brother-in-law.
Esme is Olive's niece.
Grace is Olive's sister.
Luis is Olive's son.
Max is Olive's husband.
Nora is Olive's mother.
Ruth is Olive's daughter.

Arthur is Ruth's grandfather.
Diego is Ruth's brother.
Emil is Ruth's uncle.
Esme is Ruth's cousin.
Grace is Ruth's aunt.
Luis is Ruth's brother.
Max is Ruth's father.
Nora is Ruth's grandmother.
Olive is Ruth's mother.
