Mohammed is Maximilian's great-nephew.
Guillermo is Maximilian's brother.
Wilhelmina is Maximilian's wife.
Margarita is Maximilian's sister-in-law.
Guadalupe is Maximilian's great-niece.
Alessandro is Maximilian's brother.
Alexandra is Maximilian's brother's daughter-in-law.
Christophe is Maximilian's nephew.
Jo is Maximilian's mother.
Muhammad is Maximilian's nephew.
Abdoulaye is Maximilian's father.
Sebastián is Maximilian's nephew.
Al is Maximilian's son.
Madeleine is Maximilian's sister-in-law.
Emmanuelle is Maximilian's sister-in-law.
Montgomery is Maximilian's brother.

Maximilian is Mohammed's great-uncle.
Guillermo is Mohammed's grandfather.
Wilhelmina is Mohammed's great-aunt.
Margarita is Mohammed's great-aunt.
Guadalupe is Mohammed's sister.
Alessandro is Mohammed's great-uncle.
Alexandra is Mohammed's mother.
Christophe is Mohammed's father's cousin.
Jo is Mohammed's great-grandmother.
Muhammad is Mohammed's father's cousin.
Abdoulaye is Mohammed's great-grandfather.
Sebastián is Mohammed's father.
Al is Mohammed's father's cousin.
Madeleine is Mohammed's grandmother.
Emmanuelle is Mohammed's great-aunt.
Montgomery is Mohammed's great-uncle.

Maximilian is Guillermo's brother.
Mohammed is Guillermo's grandson.
Wilhelmina is Guillermo's sister-in-law.
Margarita is Guillermo's sister-in-law.
Guadalupe is Guillermo's granddaughter.
Alessandro is Guillermo's brother.
Alexandra is Guillermo's daughter-in-law.
Christophe is Guillermo's nephew.
Jo is Guillermo's mother.
Muhammad is Guillermo's nephew.
Abdoulaye is Guillermo's father.
Sebastián is Guillermo's son.
Al is Guillermo's nephew.
Madeleine is Guillermo's wife.
Emmanuelle is Guillermo's sister-in-law.
Montgomery is Guillermo's brother.

Maximilian is Wilhelmina's husband.
Mohammed is Wilhelmina's great-nephew.
Guillermo is Wilhelmina's brother-in-law.
Margarita is Wilhelmina's brother-in-law's wife.
Guadalupe is Wilhelmina's great-niece.
Alessandro is Wilhelmina's brother-in-law.
Alexandra is Wilhelmina's nephew's wife.
Christophe is Wilhelmina's nephew.
Jo is Wilhelmina's mother-in-law.
Muhammad is Wilhelmina's nephew.
Abdoulaye is Wilhelmina's father-in-law.
Sebastián is Wilhelmina's nephew.
Al is Wilhelmina's son.
Madeleine is Wilhelmina's brother-in-law's wife.
Emmanuelle is Wilhelmina's brother-in-law's wife.
Montgomery is Wilhelmina's brother-in-law.

Maximilian is Margarita's brother-in-law.
Mohammed is Margarita's great-nephew.
Guillermo is Margarita's brother-in-law.
Wilhelmina is Margarita's brother-in-law's wife.
Guadalupe is Margarita's great-niece.
Alessandro is Margarita's husband.
Alexandra is Margarita's nephew's wife.
Christophe is Margarita's nephew.
Jo is Margarita's mother-in-law.
Muhammad is Margarita's son.
Abdoulaye is Margarita's father-in-law.
Sebastián is Margarita's nephew.
Al is Margarita's nephew.
Madeleine is Margarita's brother-in-law's wife.
Emmanuelle is Margarita's brother-in-law's wife.
Montgomery is Margarita's brother-in-law.

Maximilian is Guadalupe's great-uncle.
Mohammed is Guadalupe's brother.
Guillermo is Guadalupe's grandfather.
Wilhelmina is Guadalupe's great-aunt.
Margarita is Guadalupe's great-aunt.
Alessandro is Guadalupe's great-uncle.
Alexandra is Guadalupe's mother.
Christophe is Guadalupe's father's cousin.
Jo is Guadalupe's great-grandmother.
Muhammad is Guadalupe's father's cousin.
Abdoulaye is Guadalupe's great-grandfather.
Sebastián is Guadalupe's father.
Al is Guadalupe's father's cousin.
Madeleine is Guadalupe's grandmother.
Emmanuelle is Guadalupe's great-aunt.
Montgomery is Guadalupe's great-uncle.

Maximilian is Alessandro's brother.
Mohammed is Alessandro's great-nephew.
Guillermo is Alessandro's brother.
Wilhelmina is Alessandro's sister-in-law.
Margarita is Alessandro's wife.
Guadalupe is Alessandro's great-niece.
Alexandra is Alessandro's brother's daughter-in-law.
Christophe is Alessandro's nephew.
Jo is Alessandro's mother.
Muhammad is Alessandro's son.
Abdoulaye is Alessandro's father.
Sebastián is Alessandro's nephew.
Al is Alessandro's nephew.
Madeleine is Alessandro's sister-in-law.
Emmanuelle is Alessandro's sister-in-law.
Montgomery is Alessandro's brother.

Maximilian is Alexandra's father-in-law's brother.
Mohammed is Alexandra's son.
Guillermo is Alexandra's father-in-law.
Wilhelmina is Alexandra's husband's aunt.
Margarita is Alexandra's husband's aunt.
Guadalupe is Alexandra's daughter.
Alessandro is Alexandra's father-in-law's brother.
Christophe is Alexandra's husband's cousin.
Jo is Alexandra's husband's grandmother.
Muhammad is Alexandra's husband's cousin.
Abdoulaye is Alexandra's husband's grandfather.
Sebastián is Alexandra's husband.
Al is Alexandra's husband's cousin.
Madeleine is Alexandra's mother-in-law.
Emmanuelle is Alexandra's husband's aunt.
Montgomery is Alexandra's father-in-law's brother.

Maximilian is Christophe's uncle.
Mohammed is Christophe's cousin's son.
Guillermo is Christophe's uncle.
Wilhelmina is Christophe's aunt.
Margarita is Christophe's aunt.
Guadalupe is Christophe's cousin's daughter.
Alessandro is Christophe's uncle.
Alexandra is Christophe's cousin's wife.
Jo is Christophe's grandmother.
Muhammad is Christophe's cousin.
Abdoulaye is Christophe's grandfather.
Sebastián is Christophe's cousin.
Al is Christophe's cousin.
Madeleine is Christophe's aunt.
Emmanuelle is Christophe's mother.
Montgomery is Christophe's father.

Maximilian is Jo's son.
Mohammed is Jo's great-grandson.
Guillermo is Jo's son.
Wilhelmina is Jo's daughter-in-law.
Margarita is Jo's daughter-in-law.
Guadalupe is Jo's great-granddaughter.
Alessandro is Jo's son.
Alexandra is Jo's grandson's wife.
Christophe is Jo's grandson.
Muhammad is Jo's grandson.
Abdoulaye is Jo's husband.
Sebastián is Jo's grandson.
Al is Jo's grandson.
Madeleine is Jo's daughter-in-law.
Emmanuelle is Jo's daughter-in-law.
Montgomery is Jo's son.

Maximilian is Muhammad's uncle.
Mohammed is Muhammad's cousin's son.
Guillermo is Muhammad's uncle.
Wilhelmina is Muhammad's aunt.
Margarita is Muhammad's mother.
Guadalupe is Muhammad's cousin's daughter.
Alessandro is Muhammad's father.
Alexandra is Muhammad's cousin's wife.
Christophe is Muhammad's cousin.
Jo is Muhammad's grandmother.
Abdoulaye is Muhammad's grandfather.
Sebastián is Muhammad's cousin.
Al is Muhammad's cousin.
Madeleine is Muhammad's aunt.
Emmanuelle is Muhammad's aunt.
Montgomery is Muhammad's uncle.

Maximilian is Abdoulaye's son.
Mohammed is Abdoulaye's great-grandson.
Guillermo is Abdoulaye's son.
Wilhelmina is Abdoulaye's daughter-in-law.
Margarita is Abdoulaye's daughter-in-law.
Guadalupe is Abdoulaye's great-granddaughter.
Alessandro is Abdoulaye's son.
Alexandra is Abdoulaye's grandson's wife.
Christophe is Abdoulaye's grandson.
Jo is Abdoulaye's wife.
Muhammad is Abdoulaye's grandson.
Sebastián is Abdoulaye's grandson.
Al is Abdoulaye's grandson.
Madeleine is Abdoulaye's daughter-in-law.
Emmanuelle is Abdoulaye's daughter-in-law.
Montgomery is Abdoulaye's son.

Maximilian is Sebastián's uncle.
Mohammed is Sebastián's son.
Guillermo is Sebastián's father.
Wilhelmina is Sebastián's aunt.
Margarita is Sebastián's aunt.
Guadalupe is Sebastián's daughter.
Alessandro is Sebastián's uncle.
Alexandra is Sebastián's wife.
Christophe is Sebastián's cousin.
Jo is Sebastián's grandmother.
Muhammad is Sebastián's cousin.
Abdoulaye is Sebastián's grandfather.
Al is Sebastián's cousin.
Madeleine is Sebastián's mother.
Emmanuelle is Sebastián's aunt.
Montgomery is Sebastián's uncle.

Maximilian is Al's father.
Mohammed is Al's cousin's son.
Guillermo is Al's uncle.
Wilhelmina is Al's mother.
Margarita is Al's aunt.
Guadalupe is Al's cousin's daughter.
Alessandro is Al's uncle.
Alexandra is Al's cousin's wife.
Christophe is Al's cousin.
Jo is Al's grandmother.
Muhammad is Al's cousin.
Abdoulaye is Al's grandfather.
Sebastián is Al's cousin.
Madeleine is Al's aunt.
Emmanuelle is Al's aunt.
Montgomery is Al's uncle.

Maximilian is Madeleine's brother-in-law.
Mohammed is Madeleine's grandson.
Guillermo is Madeleine's husband.
Wilhelmina is Madeleine's brother-in-law's wife.
Margarita is Madeleine's brother-in-law's wife.
Guadalupe is Madeleine's granddaughter.
Alessandro is Madeleine's brother-in-law.
Alexandra is Madeleine's daughter-in-law.
Christophe is Madeleine's nephew.
Jo is Madeleine's mother-in-law.
Muhammad is Madeleine's nephew.
Abdoulaye is Madeleine's father-in-law.
Sebastián is Madeleine's son.
Al is Madeleine's nephew.
Emmanuelle is Madeleine's brother-in-law's wife.
Montgomery is Madeleine's brother-in-law.

Maximilian is Emmanuelle's brother-in-law.
Mohammed is Emmanuelle's great-nephew.
Guillermo is Emmanuelle's brother-in-law.
Wilhelmina is Emmanuelle's brother-in-law's wife.
Margarita is Emmanuelle's brother-in-law's wife.
Guadalupe is Emmanuelle's great-niece.
Alessandro is Emmanuelle's brother-in-law.
Alexandra is Emmanuelle's nephew's wife.
Christophe is Emmanuelle's son.
Jo is Emmanuelle's mother-in-law.
Muhammad is Emmanuelle's nephew.
Abdoulaye is Emmanuelle's father-in-law.
Sebastián is Emmanuelle's nephew.
Al is Emmanuelle's nephew.
Madeleine is Emmanuelle's brother-in-law's wife.
Montgomery is Emmanuelle's husband.

Maximilian is Montgomery's brother.
Mohammed is Montgomery's great-nephew.
Guillermo is Montgomery's brother.
Wilhelmina is Montgomery's sister-in-law.
Margarita is Montgomery's sister-in-law.
Guadalupe is Montgomery's great-niece.
Alessandro is Montgomery's brother.
Alexandra is Montgomery's brother's daughter-in-law.
Christophe is Montgomery's son.
Jo is Montgomery's mother.
Muhammad is Montgomery's nephew.
Abdoulaye is Montgomery's father.
Sebastián is Montgomery's nephew.
Al is Montgomery's nephew.
Madeleine is Montgomery's sister-in-law.
Emmanuelle is Montgomery's wife.
