Diego is Juan's grandson.
Emil is Juan's son-in-law.
Ana is Juan's granddaughter.
Marta is Juan's daughter.
Luis is Juan's grandson.
Max is Juan's son-in-law.
Nora is Juan's wife.
Olive is Juan's daughter.
Ruth is Juan's granddaughter.

Juan is Diego's grandfather.
Emil is Diego's uncle.
Ana is Diego's cousin.
Marta is Diego's aunt.
Luis is Diego's brother.
Max is Diego's father.
Nora is Diego's grandmother.
Olive is Diego's mother.
Ruth is Diego's sister.

Juan is Emil's father-in-law.
Diego is Emil's nephew.
Ana is Emil's daughter.
Marta is Emil's wife.
Luis is Emil's nephew.
Max is Emil's sister-in-law's husband.
Nora is Emil's mother-in-law.
Olive is Emil's sister-in-law.
Ruth is Emil's niece.

Juan is Ana's grandfather.
Diego is Ana's cousin.
Emil is Ana's father.
Marta is Ana's mother.
Luis is Ana's cousin.
Max is Ana's uncle.
Nora is Ana's grandmother.
Olive is Ana's aunt.
Ruth is Ana's cousin.

Juan is Marta's father.
Diego is Marta's nephew.
Emil is Marta's husband.
Ana is Marta's daughter.
Luis is Marta's nephew.
Max is Marta's brother-in-law.
Nora is Marta's mother.
Olive is Marta's sister.
Ruth is Marta's niece.

Juan is Luis's grandfather.
Diego is Luis's brother.
Emil is Luis's uncle.
Ana is Luis's cousin.
Marta is Luis's aunt.
Max is Luis's father.
Nora is Luis's grandmother.
Olive is Luis's mother.
Ruth is Luis's sister.

Juan is Max's father-in-law.
Diego is Max's son.
Emil is Max's sister-in-law's husband.
Ana is Max's niece.
Marta is Max's sister-in-law.
Luis is Max's son.
Nora is Max's mother-in-law.
Olive is Max's wife.
Ruth is Max's daughter.

Juan is Nora's husband.
Diego is Nora's grandson.
Emil is Nora's son-in-law.
Ana is Nora's granddaughter.
Marta is Nora's daughter.
Luis is Nora's grandson.
Max is Nora's son-in-law.
Olive is Nora's daughter.
Ruth is Nora's granddaughter.

Juan is Olive's father.
Diego is Olive's son.
Emil is Olive's brother-in-law.
Ana is Olive's niece.
Marta is Olive's sister.
Luis is Olive's son.
Max is Olive's husband.
Nora is Olive's mother.
Ruth is Olive's daughter.

Juan is Ruth's grandfather.
Diego is Ruth's brother.
Emil is Ruth's uncle.
Ana is Ruth's cousin.
Marta is Ruth's aunt.
Luis is Ruth's brother.
Max is Ruth's father.
Nora is Ruth's grandmother.
Olive is Ruth's mother.
