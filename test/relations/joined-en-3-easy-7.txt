JUAN is Emile's grandson.
Emil is Emile's son-in-law.
Ana is Emile's granddaughter.
Esmé is Emile's daughter.
Luis is Emile's grandson.
Max is Emile's son-in-law.
Olivia is Emile's wife.
Olive is Emile's daughter.
Ruth is Emile's granddaughter.

Emile is JUAN's grandfather.
Emil is JUAN's uncle.
Ana is JUAN's cousin.
Esmé is JUAN's aunt.
Luis is JUAN's brother.
Max is JUAN's father.
Olivia is JUAN's grandmother.
Olive is JUAN's mother.
Ruth is JUAN's sister.

Emile is Emil's father-in-law.
JUAN is Emil's nephew.
Ana is Emil's daughter.
Esmé is Emil's wife.
Luis is Emil's nephew.
Max is Emil's sister-in-law's husband.
Olivia is Emil's mother-in-law.
Olive is Emil's sister-in-law.
Ruth is Emil's niece.

Emile is Ana's grandfather.
JUAN is Ana's cousin.
Emil is Ana's father.
Esmé is Ana's mother.
Luis is Ana's cousin.
Max is Ana's uncle.
Olivia is Ana's grandmother.
Olive is Ana's aunt.
Ruth is Ana's cousin.

Emile is Esmé's father.
JUAN is Esmé's nephew.
Emil is Esmé's husband.
Ana is Esmé's daughter.
Luis is Esmé's nephew.
Max is Esmé's brother-in-law.
Olivia is Esmé's mother.
Olive is Esmé's sister.
Ruth is Esmé's niece.

Emile is Luis's grandfather.
JUAN is Luis's brother.
Emil is Luis's uncle.
Ana is Luis's cousin.
Esmé is Luis's aunt.
Max is Luis's father.
Olivia is Luis's grandmother.
Olive is Luis's mother.
Ruth is Luis's sister.

Emile is Max's father-in-law.
JUAN is Max's son.
Emil is Max's sister-in-law's husband.
Ana is Max's niece.
Esmé is Max's sister-in-law.
Luis is Max's son.
Olivia is Max's mother-in-law.
Olive is Max's wife.
Ruth is Max's daughter.

Emile is Olivia's husband.
JUAN is Olivia's grandson.
Emil is Olivia's son-in-law.
Ana is Olivia's granddaughter.
Esmé is Olivia's daughter.
Luis is Olivia's grandson.
Max is Olivia's son-in-law.
Olive is Olivia's daughter.
Ruth is Olivia's granddaughter.

Emile is Olive's father.
JUAN is Olive's son.
Emil is Olive's brother-in-law.
Ana is Olive's niece.
Esmé is Olive's sister.
Luis is Olive's son.
Max is Olive's husband.
Olivia is Olive's mother.
Ruth is Olive's daughter.

Emile is Ruth's grandfather.
JUAN is Ruth's brother.
Emil is Ruth's uncle.
Ana is Ruth's cousin.
Esmé is Ruth's aunt.
Luis is Ruth's brother.
Max is Ruth's father.
Olivia is Ruth's grandmother.
Olive is Ruth's mother.
